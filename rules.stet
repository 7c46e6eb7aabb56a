// The spec's rules, in terms of a left-to-right scan with a stack. The package's claims are written
// in these words. Nothing here is compiled, and no rule depends on levels, summaries or the tree.

part lemmas/rules

import ./summary { Kind, is_lowest, least_level, level, never_below }

// The positions of the openers that are open when the scan reaches a gap, outermost first.
pub spec fn stack(kinds: [Kind], gap: Int) -> [Int] {
  if gap <= 0 or gap > kinds.size { return [] }
  before = stack(kinds, gap - 1)
  match kinds[gap - 1] {
    :opener => before + [gap - 1]
    :closer => before[..max(before.size - 1, 0)]
    :plain => before
  }
}

// The closer pops the opener off the stack.
pub spec fn is_pair(kinds: [Kind], opener: Int, closer: Int) -> Bool {
  opaque
  0 <= closer < kinds.size and kinds[closer] == :closer and stack(kinds, closer).last() == opener
}

pub spec fn are_partners(kinds: [Kind], a: Int, b: Int) -> Bool {
  is_pair(kinds, a, b) or is_pair(kinds, b, a)
}

pub spec fn is_unmatched(kinds: [Kind], at: Int) -> Bool {
  opaque
  0 <= at < kinds.size and kinds[at] != :plain and not has_partner_in(kinds, at, 0, kinds.size)
}

pub spec fn has_partner_in(kinds: [Kind], at: Int, start: Int, end: Int) -> Bool {
  any other in start..end { are_partners(kinds, at, other) }
}

pub spec fn is_paired_opener(kinds: [Kind], at: Int) -> Bool {
  any closer in 0..kinds.size { is_pair(kinds, at, closer) }
}

pub spec fn is_paired_closer(kinds: [Kind], at: Int) -> Bool {
  any opener in 0..kinds.size { is_pair(kinds, opener, at) }
}

// The tokens from `start` up to `end` are a whole pair, or one token that has no partner.
pub spec fn is_item(kinds: [Kind], start: Int, end: Int) -> Bool {
  is_pair(kinds, start, end - 1)
    or (0 <= start < kinds.size
      and end == start + 1
      and not has_partner_in(kinds, start, 0, kinds.size))
}

// Every bracket from `start` up to `end` has its partner there too.
pub spec fn is_balanced(kinds: [Kind], start: Int, end: Int) -> Bool {
  opaque
  every at in start..end {
    kinds.get(at) == :plain or has_partner_in(kinds, at, start, end)
  }
}

// An item that a pair can wrap.
pub spec fn is_balanced_item(kinds: [Kind], start: Int, end: Int) -> Bool {
  opaque
  is_item(kinds, start, end) and is_balanced(kinds, start, end)
}

// Each pair has both of its brackets from `start` up to `end`, or neither.
pub spec fn separates_no_pair(kinds: [Kind], start: Int, end: Int) -> Bool {
  every closer in 0..kinds.size {
    every opener in 0..closer {
      if is_pair(kinds, opener, closer) { (start <= opener < end) == (start <= closer < end) }
    }
  }
}

// Where a token ends up when the tokens from `start` up to `end` are wrapped.
pub spec fn moved(at: Int, start: Int, end: Int) -> Int {
  if at < start { at } else if at < end { at + 1 } else { at + 2 }
}

// Two of the old tokens are a pair after the wrapping exactly if they were one before.
pub spec fn keeps_pairs(before: [Kind], after: [Kind], start: Int, end: Int) -> Bool {
  every opener in 0..before.size {
    every closer in 0..before.size {
      is_pair(after, moved(opener, start, end), moved(closer, start, end))
        == is_pair(before, opener, closer)
    }
  }
}

// Where a token ends up when the one at `from` is taken out, and put back so that it's at `to`.
pub spec fn displaced(at: Int, from: Int, to: Int) -> Int {
  if at == from {
    to
  } else if from < at <= to {
    at - 1
  } else if to <= at < from {
    at + 1
  } else {
    at
  }
}

// Two tokens are a pair after that move exactly if they were one before.
pub spec fn move_keeps_pairs(before: [Kind], after: [Kind], from: Int, to: Int) -> Bool {
  every opener in 0..before.size {
    every closer in 0..before.size {
      is_pair(after, displaced(opener, from, to), displaced(closer, from, to))
        == is_pair(before, opener, closer)
    }
  }
}
