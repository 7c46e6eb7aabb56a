// The limits. A sequence never has more than `max_size` tokens, or a total width of more than
// `max_width`. An edit that would pass either panics, before it has changed anything.
//
// `has_room` states that rule, and each edit that adds tokens requires it. The public calls test it
// first, by the functions below. Without extents there's no width, so only the size is limited.
//
// Release trick: inline limits. Each test and panic here is `inline`, so a user's proof can see it.

part of buffer

// The sequence can take `count` more tokens, which add `width` to its total width.
pub spec fn Buffer.has_room(self, count: Int, width: Int) -> Bool {
  @size + count <= max_size and (not M.has_extents or @width + width <= max_width)
}

// Panics unless it `has_room`.
pub inline fn Buffer.check_room(self, count: Size, width: Size) {
  if @size + count > max_size { too_large() }
  @check_width(width, freed: 0)
}

// The half of that which is about the width. It's all that a replacement needs, since the size
// stays.
pub inline fn Buffer.check_width(self, added: Size, freed: Size) {
  if M.has_extents and @is_too_wide(added, freed) { too_wide() }
}

pub inline fn Buffer.is_too_wide(self, added: Size, freed: Size) -> Bool {
  @width + added - freed > max_width
}

// The width that some tokens would add. It panics if not even an empty sequence has room for that.
pub inline fn checked_width<T: Owned, M: Measure<T>>(tokens: [Token<T>]) -> Size {
  if M.has_extents { width_up_to_limit<T, M>(tokens) else too_wide() } else { 0 }
}

// Returns none as soon as the sum passes `max_width`, so it can't overflow.
fn width_up_to_limit<T: Owned, M: Measure<T>>(tokens: [Token<T>]) -> Size? {
  claim if M.width(tokens) <= max_width { result == M.width(tokens) } else { result is none }

  var width: Size = 0
  for at, token in tokens {
    invariant width == M.width(tokens[..at]) <= max_width

    width += M.extent_of(token.value).width
    if width > max_width { return none }
  }

  width
}

// Memory runs out long before a sequence is this large.
pub inline fn too_large() -> never { panic("a sequence can't hold more than 2^48 tokens") }

pub inline fn too_wide() -> never { panic("a sequence's total width can't be more than 2^48") }
