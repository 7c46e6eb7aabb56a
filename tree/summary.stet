// What a run of tokens does to the nesting, in three numbers.
//
// The *level* of a gap is the number of openers before it, less the number of closers. Unlike a
// depth it can be negative, so a run's levels don't depend on what came before the run. A pair is
// an opener and the first closer after it that returns to the opener's level.

// A token's step is what it adds to the level.
pub table Kind | step: Int {
  opener       | 1
  closer       | -1
  plain        | 0
}

// `net` is the level at the run's end, and `lowest` is the least level of any of its gaps. The
// first gap is at level 0.
pub data Summary { size: Size = 0, net: Int = 0, lowest: Int = 0 }

pub fn Summary.of_kinds(kinds: [Kind]) -> Summary {
  var net = 0, lowest = 0
  for kind in kinds {
    net += kind.step
    lowest = min(lowest, net)
  }

  Summary { size: kinds.size, net, lowest }
}

// Summarizes this run followed by the next.
pub fn Summary.then(self, next: Summary) -> Summary {
  Summary {
    size: @size + next.size,
    net: @net + next.net,
    lowest: min(@lowest, @net + next.lowest),
  }
}

// Counts the closers that have no partner inside the run.
pub fn Summary.loose_closers(self) -> Int { -@lowest }

// Counts the openers that have no partner inside the run. They all follow its loose closers.
pub fn Summary.loose_openers(self) -> Int { @net - @lowest }
