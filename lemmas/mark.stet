// How a keystroke changes a mark, and what a mark says of the whole sequence.

part of mark

pub proof fn marks_unfold(
  mark: Mark,
  earlier: [Mark],
  count: Int,
  front: [Kind],
  back: [Kind],
  ahead: Ahead,
) {
  require are_marks(mark, earlier, count, front, back, ahead), 0 <= count <= front.size
  claim mark.describes(front, back, ahead) and (count > 0 or earlier.size == 0)
  claim if count > 0 {
    rest = front[..front.size - 1]
    if front[rest.size] == :plain {
      mark.past_bracket < front.size and are_marks(mark, earlier, count - 1, rest, back, ahead)
    } else {
      mark.has_partner(front, ahead)
        and earlier.size > 0
        and are_marks(
          earlier[earlier.size - 1],
          earlier[..earlier.size - 1],
          count - 1,
          rest,
          back,
          ahead,
        )
    }
  }
}

proof fn levels_before_last(front: [Kind], kind: Kind) {
  claim every gap in 0..=front.size { level(front + [kind], gap) == level(front, gap) }

  claim level(front + [kind], front.size + 1) == level(front, front.size) + kind.step
}

pub proof fn plain_keeps_marks(
  mark: Mark,
  earlier: [Mark],
  count: Int,
  front: [Kind],
  back: [Kind],
  ahead: Ahead,
) {
  require are_marks(mark, earlier, count, front, back, ahead), 0 <= count <= front.size
  claim are_marks(mark, earlier, count + 1, front + [:plain], back, ahead)
}

// `next` is the mark after a bracket is typed, if its innermost opener is right.
pub spec fn Mark.is_followed_by(self, next: Mark, kind: Kind, gap: Int, ahead: Ahead) -> Bool {
  next.past_bracket == gap + 1
    and if kind == :opener {
      next.depth == @depth + 1
        and next.unmatched == @unmatched + (if @depth < ahead.loose_closers { -1 } else { 1 })
        and next.partner == shifted(ahead.closer_distance, gap + 1)
    } else {
      next.depth == max(@depth - 1, 0)
        and next.unmatched == @unmatched + (if @depth > ahead.loose_closers { -1 } else { 1 })
        and next.partner == @opener
    }
}

pub proof fn bracket_adds_mark(
  mark: Mark,
  earlier: [Mark],
  count: Int,
  front: [Kind],
  back: [Kind],
  ahead: Ahead,
  kind: Kind,
  next: Mark,
) {
  spec longer = front + [kind]

  require are_marks(mark, earlier, count, front, back, ahead), 0 <= count <= front.size
  require kind != :plain, mark.is_followed_by(next, kind, front.size, ahead)
  require is_last_at(longer, 0, longer.size, level(longer, longer.size) - 1, next.opener)

  claim are_marks(next, earlier + [mark], count + 1, longer, back, ahead)

  marks_unfold(mark, earlier, count, front, back, ahead)
  levels_before_last(front, kind)
  prove next.describes(longer, back, ahead)
}

// The levels before a gap are those of the tokens before it.
pub proof fn front_has_levels(kinds: [Kind], cursor: Int) {
  require 0 <= cursor <= kinds.size
  claim every gap in 0..=cursor { level(kinds[..cursor], gap) == level(kinds, gap) }
}

pub proof fn Ahead.is_true_of(self, kinds: [Kind], cursor: Int) {
  require 0 <= cursor <= kinds.size

  spec here = level(kinds, cursor)
  spec back = kinds[cursor..]
  claim @describes(back)
    == (is_lowest(kinds, cursor, kinds.size, here - @loose_closers)
      and is_first_at(kinds, cursor, kinds.size, here - 1, shifted(@closer_distance, cursor + 1)))
  claim level(back, back.size) == level(kinds, kinds.size) - here

  level_of_part(kinds, back, cursor, back.size)
  lowest_of_part(kinds, back, cursor, 0, back.size, -@loose_closers)
  first_of_part(kinds, back, cursor, 0, -1, shifted(@closer_distance, 1))
}
