// The calls that add, remove and move tokens. Each that adds some tests the limits of
// buffer/limits.stet, and leaves the rest to its `_within_limits` half, after the public calls.

part of nesting

// Takes linear time.
pub inline fn Sequence.of(take tokens: List<Token<T>>) -> Sequence<T, M> {
  // Release trick: inline limits.
  width = checked_width<T, M>(tokens)
  Sequence<T, M>.of_within_limits(tokens, width)
}

pub inline fn Sequence.insert(edit self, gap: Int, kind: Kind, take value: T) {
  // Release trick: inline limits.
  require 0 <= gap <= @size()

  @buffer.check_room(1, M.extent_of(value).width)
  @insert_within_limits(gap, kind, value)
}

pub inline fn Sequence.insert_all(edit self, gap: Int, take tokens: List<Token<T>>) {
  // Release trick: inline limits.
  require 0 <= gap <= @size()

  width = checked_width<T, M>(tokens)
  @buffer.check_room(tokens.size, width)
  @insert_all_within_limits(gap, tokens, width)
}

pub fn Sequence.remove(edit self, at: Int) -> ignorable Token<T> {
  require 0 <= at < @size()
  claim terminates
  claim never panics except ["deep recursion"]
  claim identical(@contents(), (old self).contents().without(at))
  claim identical(result, (old self).contents()[at])

  @buffer.remove(at)
}

pub fn Sequence.remove_all(edit self, span: Span) -> ignorable List<Token<T>> {
  require span.end <= @size()
  claim terminates
  claim never panics except ["deep recursion"]
  claim identical(@contents(), spliced((old self).contents(), span.start, span.end, []))
  claim identical(result, (old self).contents()[span.start..span.end])

  @buffer.remove_all(span.start, span.end)
}

// Puts a new token in an old one's place, and returns the old one.
pub inline fn Sequence.replace(
  edit self,
  at: Int,
  kind: Kind,
  take value: T,
) -> ignorable Token<T> {
  // Release trick: inline limits.
  require 0 <= at < @size()

  // The old token only has to be looked up if the new one wouldn't fit beside it.
  width = M.extent_of(value).width
  if M.has_extents and @buffer.is_too_wide(width, freed: 0) {
    @buffer.check_width(width, freed: M.extent_of(@value(at)).width)
  }

  @replace_within_limits(at, kind, value)
}

// Puts a new pair around a balanced span, and returns it. Every other bracket keeps its partner, or
// stays unmatched. Around any other span the new brackets would take partners from the old, so that
// fails and changes nothing.
pub inline fn Sequence.wrap(edit self, span: Span, take opener: T, take closer: T) -> ignorable Pair
    fails Unbalanced {
  // Release trick: inline limits.
  require span.end <= @size()

  if not @is_balanced(span) { fail Unbalanced { span } }
  @buffer.check_room(2, M.extent_of(opener).width + M.extent_of(closer).width)
  @wrap_within_limits(span, opener, closer)
}

// Stretches the pair that has a bracket at `at` over its next or previous sibling, and returns it.
// Returns none, and changes nothing, if that token has no partner or there's no such sibling. It
// does the same if the sibling is an unmatched bracket, which `wrap` wouldn't take in either.
pub fn Sequence.stretch(edit self, at: Int, direction: Direction) -> Pair? {
  require 0 <= at < @size()
  claim terminates
  claim never panics except ["deep recursion"]
  spec was = old self
  spec own = was.item(at)
  claim every stretched: Pair {
    (result == stretched)
      == (is_pair(was.kinds(), own.start, own.end - 1) and match direction {
        :forward => stretched.opener == own.start
          and is_balanced_item(was.kinds(), own.end, stretched.closer + 1)
        :backward => stretched.closer == own.end - 1
          and is_balanced_item(was.kinds(), stretched.opener, own.start)
      })
  }

  claim if result is none { identical(self, was) }

  // One bracket moves. No token is lost or changed, and none gains or loses a partner.
  claim if result is some(pair) {
    (from, to) = if direction == :forward {
      (own.end - 1, pair.closer)
    } else {
      (own.start, pair.opener)
    }

    identical(@contents(), spliced(was.contents().without(from), to, to, [was.contents()[from]]))
      and move_keeps_pairs(was.kinds(), @kinds(), from, to)
      and is_pair(@kinds(), pair.opener, pair.closer)
  }

  other = try @partner(at)
  (opener, closer) = (min(at, other), max(at, other))
  prove own.start == opener and own.end == closer + 1 and is_pair(@kinds(), opener, closer)
  (from, to) = match direction {
    :forward => (closer, try @far_end(closer + 1, :opener))
    :backward => (opener, try @far_end(opener - 1, :closer))
  }

  @buffer.move_token(from, to)
  proof rules.stretching_keeps_pairs(was.kinds(), @kinds(), opener, closer, from, to)
  Pair { opener: min(opener, to), closer: max(closer, to) }
}

fn Sequence.of_within_limits(take tokens: List<Token<T>>, width: Size) -> Sequence<T, M> {
  proved require width == M.width(tokens) <= max_width
  claim terminates
  claim never panics
  claim identical(result.contents(), old tokens)

  Sequence { buffer: Buffer.of(tokens, width) }
}

fn Sequence.insert_within_limits(edit self, gap: Size, kind: Kind, take value: T) {
  proved require gap <= @buffer.size, @buffer.has_room(1, M.spec_extent_of(value).width)
  claim terminates
  claim never panics except ["deep recursion"]
  claim identical(
    @contents(),
    spliced((old self).contents(), gap, gap, [Token { kind, value: old value }]),
  )

  @buffer.type_in(gap, kind, value)
}

fn Sequence.insert_all_within_limits(
  edit self,
  gap: Size,
  take tokens: List<Token<T>>,
  width: Size,
) {
  proved require gap <= @buffer.size, width == M.width(tokens), @buffer.has_room(tokens.size, width)
  claim terminates
  claim never panics except ["deep recursion"]
  claim identical(@contents(), spliced((old self).contents(), gap, gap, old tokens))

  @buffer.insert_all(gap, tokens, width)
}

fn Sequence.replace_within_limits(edit self, at: Size, kind: Kind, take value: T) -> Token<T> {
  proved require at < @buffer.size
  proved require @buffer.has_room(0, M.spec_extent_of(value).width - @extents()[at].width)
  claim terminates
  claim never panics except ["deep recursion"]
  claim identical(
    @contents(),
    (old self).contents().with_item_at(at, Token { kind, value: old value }),
  )
  claim identical(result, (old self).contents()[at])

  // Every answer about brackets depends on the kinds alone, so then no partner changes.
  claim if kind == result.kind { @kinds() == (old self).kinds() }

  // This leaves the cursor after the token, so replacing it again takes constant time.
  replaced = @buffer.remove(at)
  @buffer.type_in(at, kind, value)
  replaced
}

fn Sequence.wrap_within_limits(edit self, span: Span, take opener: T, take closer: T) -> Pair {
  proved require span.end <= @buffer.size, rules.is_balanced(@kinds(), span.start, span.end)
  proved require @buffer.has_room(
    2,
    M.spec_extent_of(opener).width + M.spec_extent_of(closer).width,
  )
  claim terminates
  claim never panics except ["deep recursion"]
  spec before = (old self).contents()
  spec wrapped = [Token { kind: :opener, value: old opener }]
    + before[span.start..span.end]
    + [Token { kind: :closer, value: old closer }]
  claim identical(@contents(), spliced(before, span.start, span.end, wrapped))
  claim result.opener == span.start and is_pair(@kinds(), result.opener, result.closer)
  claim keeps_pairs((old self).kinds(), @kinds(), span.start, span.end)

  @buffer.insert(span.end, :closer, closer)
  @buffer.insert(span.start, :opener, opener)
  proof rules.wrapping_keeps_pairs((old self).kinds(), @kinds(), span.start, span.end)
  Pair { opener: span.start, closer: span.end + 1 }
}

// Finds the other end of a plain token, or of a pair whose bracket at `near` is of the given kind.
// A bracket of the other kind is unmatched, or belongs to the pair around both siblings.
fn Sequence.far_end(self, near: Int, bracket: Kind) -> Size? {
  proved require bracket != :plain
  claim every far: Int {
    (result == far)
      == if bracket == :opener {
        is_balanced_item(@kinds(), near, far + 1)
      } else {
        is_balanced_item(@kinds(), far, near + 1)
      }
  }

  if not (0 <= near < @size()) { return none }
  kind = @buffer.kind(near)
  if kind == :plain { near } else if kind == bracket { @partner(near) } else { none }
}
