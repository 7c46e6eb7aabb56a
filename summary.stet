// What a run of tokens does to the nesting, in three numbers.
//
// The *level* of a gap is the number of openers before it, less the number of closers. Unlike a
// depth it can be negative, so a run's levels don't depend on what came before the run. A pair is
// an opener and the first closer after it that returns to the opener's level.

part lemmas/summary

// A token's step is what it adds to the level.
pub table Kind | step: Int {
  opener       | 1
  closer       | -1
  plain        | 0
}

// A level that's measured from some lowest gap. No two levels are further apart than a Size, and
// saying so spares the sums of heights their overflow tests.
pub type Height = Int where -(1 << 57) <= it <= 1 << 57

// The most tokens that a sequence can hold. It's as many as a List can, and buffer/limits.stet
// enforces it.
pub const max_size = 1 << 48

const kinds_by_step: [Kind; 3] = [:closer, :plain, :opener]

// The kind of the token that's between two neighboring levels. This is a lookup so that it takes no
// branch, which would be mispredicted at each bracket.
internal fn kind_between(before: Int, after: Int) -> Kind {
  proved require -1 <= after - before <= 1
  claim result.step == after - before

  kinds_by_step[after - before + 1]
}

// The same for a run of tokens, in the form that vectorizes.
pub inline fn kinds_between<N: Ordered>(levels: [N], edit kinds: [Kind]) {
  require levels.size == kinds.size + 1
  claim every at in 0..kinds.size {
    (kinds[at] == :opener) == (levels[at + 1] > levels[at])
      and (kinds[at] == :closer) == (levels[at + 1] < levels[at])
  }

  for at in 0..kinds.size {
    kinds[at] = if levels[at + 1] > levels[at] {
      :opener
    } else if levels[at + 1] < levels[at] {
      :closer
    } else {
      :plain
    }
  }
}

// `net` is the level at the run's end, and `lowest` is the least level of any of its gaps. The
// first gap is at level 0.
pub data Summary { size: Size = 0, net: Int = 0, lowest: Int = 0 }

// A leaf or a branch.
// Release trick: spec only. `Index.of` takes these, since its condition couldn't call a closure.
pub trait Summarized: Owned {
  spec spec_summary(self) -> Summary
  summary(self) -> Summary uses nothing
    claim result == @spec_summary()
}

pub fn Summary.of_kinds(kinds: [Kind]) -> Summary {
  claim result.describes(kinds)

  var net = 0, lowest = 0
  for kind in kinds {
    net += kind.step
    lowest = min(lowest, net)
  }

  Summary { size: kinds.size, net, lowest }
}

// Summarizes this run followed by the next.
internal fn Summary.then(self, next: Summary) -> Summary {
  proved require @is_possible(), next.is_possible(), @size + next.size <= max_size
  claim result.is_possible()

  Summary {
    size: @size + next.size,
    net: @net + next.net,
    lowest: min(@lowest, @net + next.lowest),
  }
}

// Counts the closers that have no partner inside the run.
internal fn Summary.loose_closers(self) -> Int {
  proved require @is_possible()

  -@lowest
}

// Counts the openers that have no partner inside the run. They all follow its loose closers.
internal fn Summary.loose_openers(self) -> Int {
  proved require @is_possible()

  @net - @lowest
}

internal fn Summary.loose_brackets(self) -> Size {
  proved require @is_possible()

  @loose_closers() + @loose_openers()
}

// The run has room for its loose brackets.
pub spec fn Summary.is_possible(self) -> Bool {
  @lowest <= min(0, @net) and @net - 2 * @lowest <= @size
}

pub spec fn level(kinds: [Kind], gap: Int) -> Int {
  claim -kinds.size <= result <= kinds.size and result.abs() <= gap.abs()

  if gap <= 0 or gap > kinds.size { 0 } else { level(kinds, gap - 1) + kinds[gap - 1].step }
}

// No gap from `start` to `end`, including both, is lower than `floor`.
pub spec fn never_below(kinds: [Kind], start: Int, end: Int, floor: Int) -> Bool {
  every gap in start..=end { level(kinds, gap) >= floor }
}

pub spec fn is_lowest(kinds: [Kind], start: Int, end: Int, floor: Int) -> Bool {
  never_below(kinds, start, end, floor) and not never_below(kinds, start, end, floor + 1)
}

// The least level from gap `start` to gap `end`, including both.
pub spec fn least_level(kinds: [Kind], start: Int, end: Int) -> Int {
  opaque

  decreases end - start
  claim if start <= end { is_lowest(kinds, start, end, result) }

  if start >= end {
    level(kinds, end)
  } else {
    min(least_level(kinds, start, end - 1), level(kinds, end))
  }
}

// `found` is the first gap from `start` to `end` that goes down to `target`, or none if none does.
pub spec fn is_first_at(kinds: [Kind], start: Int, end: Int, target: Int, found: Int?) -> Bool {
  if found is some(gap) {
    start <= gap <= end
      and level(kinds, gap) == target
      and never_below(kinds, start, gap - 1, target + 1)
  } else {
    never_below(kinds, start, end, target + 1)
  }
}

// The mirror image of `is_first_at`.
pub spec fn is_last_at(kinds: [Kind], start: Int, end: Int, target: Int, found: Int?) -> Bool {
  if found is some(gap) {
    start <= gap <= end
      and level(kinds, gap) == target
      and never_below(kinds, gap + 1, end, target + 1)
  } else {
    never_below(kinds, start, end, target + 1)
  }
}

// This is the summary of the tokens from `start` up to `end`.
pub spec fn Summary.covers(self, kinds: [Kind], start: Int, end: Int) -> Bool {
  @size == end - start
    and @net == level(kinds, end) - level(kinds, start)
    and is_lowest(kinds, start, end, level(kinds, start) + @lowest)
}

pub spec fn Summary.describes(self, kinds: [Kind]) -> Bool { @covers(kinds, 0, kinds.size) }
