// The answers that are kept ready at the cursor, and what makes them right.
//
// `front` is the kinds of the tokens before the cursor, and `back` is those after it.

part lemmas/mark

import ./summary {
  Kind, first_of_part, is_first_at, is_last_at, is_lowest, level, level_of_part, lowest_of_part,
  shifted,
}

// What an editor asks after each keystroke. Only a bracket changes it.
pub data Mark {
  depth: Size = 0,
  unmatched: Size = 0,

  // The innermost opener that's open at the cursor.
  opener: Size? = none,

  // The gap after the last bracket that was typed, and the partner that it had then.
  past_bracket: Size = 0,
  partner: Size? = none,
}

// What follows the cursor, which typing doesn't change. Its first loose closer is at a distance.
pub data Ahead { loose_closers: Size = 0, closer_distance: Size? = none }

pub spec fn Ahead.describes(self, back: [Kind]) -> Bool {
  is_lowest(back, 0, back.size, -@loose_closers)
    and is_first_at(back, 0, back.size, -1, shifted(@closer_distance, 1))
}

pub spec fn Mark.describes(self, front: [Kind], back: [Kind], ahead: Ahead) -> Bool {
  here = level(front, front.size)
  is_lowest(front, 0, front.size, here - @depth)
    and is_last_at(front, 0, front.size, here - 1, @opener)
    and @unmatched == level(back, back.size) - here + 2 * max(@depth, ahead.loose_closers)
    and @past_bracket <= front.size
}

// The mark has the partner of the bracket that ends `front`.
spec fn Mark.has_partner(self, front: [Kind], ahead: Ahead) -> Bool {
  @past_bracket == front.size
    and if front.last() == :opener {
      @partner == shifted(ahead.closer_distance, front.size)
    } else {
      is_last_at(front, 0, front.size - 1, level(front, front.size), @partner)
    }
}

// The mark is right, and so is each one that backspacing over `count` tokens would restore.
pub spec fn are_marks(
  mark: Mark,
  earlier: [Mark],
  count: Int,
  front: [Kind],
  back: [Kind],
  ahead: Ahead,
) -> Bool {
  opaque

  decreases count

  if not mark.describes(front, back, ahead) { return false }
  if count <= 0 or front.size == 0 { return earlier.size == 0 }
  rest = front[..front.size - 1]
  if front[rest.size] == :plain {
    return are_marks(mark, earlier, count - 1, rest, back, ahead)
  }

  mark.has_partner(front, ahead)
    and earlier.size > 0
    and are_marks(
      earlier[earlier.size - 1],
      earlier[..earlier.size - 1],
      count - 1,
      rest,
      back,
      ahead,
    )
}
