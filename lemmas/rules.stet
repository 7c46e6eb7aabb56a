// Translates the rules, which speak of a stack, into the levels that the tree searches by.

part of rules

pub proof fn depth_by_levels(kinds: [Kind], gap: Int) {
  require 0 <= gap <= kinds.size
  claim is_lowest(kinds, 0, gap, level(kinds, gap) - stack(kinds, gap).size)

  if gap > 0 { depth_by_levels(kinds, gap - 1) }
}

// An opener is on the stack while the level stays above its own.
proof fn stack_by_levels(kinds: [Kind], gap: Int, index: Int) {
  require 0 <= gap <= kinds.size, 0 <= index < stack(kinds, gap).size

  spec opener = stack(kinds, gap)[index]
  claim 0 <= opener < gap
  claim level(kinds, opener) == level(kinds, gap) - stack(kinds, gap).size + index
  claim never_below(kinds, opener + 1, gap, level(kinds, opener) + 1)

  if index < stack(kinds, gap - 1).size { stack_by_levels(kinds, gap - 1, index) }
}

// The level rises after the opener, and first comes back after the closer.
pub spec fn is_arch(kinds: [Kind], opener: Int, closer: Int) -> Bool {
  0 <= opener < closer < kinds.size
    and level(kinds, closer + 1) == level(kinds, opener)
    and never_below(kinds, opener + 1, closer, level(kinds, opener) + 1)
}

pub proof fn pair_by_levels(kinds: [Kind], opener: Int, closer: Int) {
  about is_pair(kinds, opener, closer)
  claim is_pair(kinds, opener, closer) == is_arch(kinds, opener, closer)
  claim if is_pair(kinds, opener, closer) { kinds[opener] == :opener and kinds[closer] == :closer }

  if 0 <= closer < kinds.size {
    depth = stack(kinds, closer).size
    depth_by_levels(kinds, closer)
    if depth > 0 { stack_by_levels(kinds, closer, depth - 1) }
    prove level(kinds, closer + 1) == level(kinds, closer) + kinds[closer].step
    if 0 <= opener < kinds.size {
      prove level(kinds, opener + 1) == level(kinds, opener) + kinds[opener].step
    }
  }
}
