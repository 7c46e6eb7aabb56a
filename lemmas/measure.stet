// How edits change the tokens' total width.

part of measure

pub proof fn widths_agree<T: Owned, M: Measure<T>>(tokens: [Token<T>]) {
  claim if M.has_extents { M.width(tokens) == width_of(M.extents(tokens)) }
}

pub proof fn splice_has_width<T: Owned, M: Measure<T>>(
  tokens: [Token<T>],
  start: Int,
  end: Int,
  more: [Token<T>],
) {
  require 0 <= start <= end <= tokens.size
  claim M.width(spliced(tokens, start, end, more))
    == M.width(tokens) - M.width(tokens[start..end]) + M.width(more)
}

pub proof fn widths_add_up<T: Owned, M: Measure<T>>(
  front: [Token<T>],
  left: [Token<T>],
  right: [Token<T>],
  back: [Token<T>],
) {
  claim M.width(left) + M.width(right) <= M.width(front + left + right + back)
}
