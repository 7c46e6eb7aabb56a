// The rules about the text, in terms of laying the tokens end to end and counting from the start.
// Nothing here is compiled, and no rule depends on the tree or the cursor.

part lemmas/layout

import ./extent { Extent, Target, breaks_in, is_token_at, tail_of, width_of }

pub spec fn offset_at(extents: [Extent], gap: Int) -> Int {
  opaque
  if gap <= 0 or gap > extents.size {
    0
  } else {
    offset_at(extents, gap - 1) + extents[gap - 1].width
  }
}

pub spec fn line_at(extents: [Extent], gap: Int) -> Int {
  opaque
  if gap <= 0 or gap > extents.size {
    0
  } else {
    line_at(extents, gap - 1) + extents[gap - 1].breaks
  }
}

pub spec fn column_at(extents: [Extent], gap: Int) -> Int {
  opaque
  if gap <= 0 or gap > extents.size { return 0 }
  last = extents[gap - 1]
  if last.breaks > 0 { last.tail } else { column_at(extents, gap - 1) + last.width }
}

pub spec fn covers_offset(extents: [Extent], at: Int, offset: Int) -> Bool {
  0 <= at < extents.size and offset_at(extents, at) <= offset < offset_at(extents, at + 1)
}

// A gap is on a later line, or further along that one.
pub spec fn is_past(extents: [Extent], gap: Int, line: Int, column: Int) -> Bool {
  line_at(extents, gap) > line
    or (line_at(extents, gap) == line and column_at(extents, gap) > column)
}

// A token that holds a line's break ends on a later line, so it covers all the columns that remain.
pub spec fn covers(extents: [Extent], at: Int, line: Int, column: Int) -> Bool {
  0 <= at < extents.size
    and not is_past(extents, at, line, column)
    and is_past(extents, at + 1, line, column)
}

// The last line that a token has text on, or the one that it stands on if it has no text.
pub spec fn last_line_of(extents: [Extent], at: Int) -> Int {
  ends_with_break = extents.get(at) is some(own) and own.breaks > 0 and own.tail == 0
  line_at(extents, at + 1) - if ends_with_break { 1 } else { 0 }
}

pub spec fn is_on_lines(extents: [Extent], at: Int, first: Int, last: Int) -> Bool {
  0 <= at < extents.size and line_at(extents, at) <= last and first <= last_line_of(extents, at)
}
