import random

fn plain_heights(kinds: [Kind]) -> List<Int> {
  var levels: List<Int> = [0]
  for at, kind in kinds { levels.push(levels[at] + kind.step) }
  lowest = levels.min() else 0
  levels.map(level => level - lowest)
}

// A run of only openers or only closers reaches the greatest height that a byte holds.
type Mix = even | openers | closers

fn run(edit rng: random.Rng, mix: Mix, size: Int) -> List<Kind> {
  List.filled_by(size, _ => match mix {
    :even => Kind.all[rng.below(3)]
    :openers => :opener
    :closers => :closer
  })
}

test "kinds, heights and searches are those of a plain list" {
  var rng = random.new(1)
  kinds = run(edit rng, each(Mix.all), each(0, 1, 63, 64, 200, capacity))
  heights = Heights.of_kinds(kinds)
  plain = plain_heights(kinds)
  expect heights.summary(u8(kinds.size)) == Summary.of_kinds(kinds)
  for at, kind in kinds { expect heights.kind(u8(at)) == kind }
  for gap, height in plain {
    end = rng.between(gap, kinds.size)
    expect heights.at(u8(gap)) == height
    expect plain[gap..=end].min() == Int(heights.lowest(u8(gap), u8(end)))
    if height > 0 {
      lower = rng.below(height)
      expect heights.first_at(u8(gap), u8(lower)) == plain[gap..].find(lower).map(at => gap + at)
      expect heights.last_at(u8(gap), u8(lower)) == plain[..gap].find_last(lower)
    }
  }
}

test "an edit leaves the heights that its tokens would have been given" {
  outer = each(Mix.all)
  inner = each(Mix.all)
  var rng = random.new(2)
  for round in 0..60 {
    size = if round % 2 == 0 { capacity } else { rng.below(capacity) }
    more = run(edit rng, inner, if round < 2 { size } else { rng.below(size + 1) })
    kinds = run(edit rng, outer, size - more.size)
    at = [0, kinds.size, rng.below(kinds.size + 1)][round % 3]

    var heights = Heights.of_kinds(kinds)
    heights.insert(u8(kinds.size), u8(at), Heights.of_kinds(more), u8(more.size))
    expect heights == Heights.of_kinds(kinds[..at] + more + kinds[at..])
    heights.remove(u8(size), u8(at), u8(at + more.size))
    expect heights == Heights.of_kinds(kinds)
  }
}
