// What's proved here, and not asked of a user's release. Users can't import this file.

// Release trick: no must line. In a module that users import, this would stop their release.
must only panic explicitly

import ./buffer { too_large, too_wide }
import ./leaf { spliced }
import ./nesting {
  Extent, Kind, Measure, Measured, MeasuredSequence, Pair, Sequence, Span, Token, Unbalanced,
}
import ./rules { is_balanced, is_pair, keeps_pairs }

data Stopped { at: Int }

// Records what a closure of `each` is given, and has it fail at position `stop`. `each` is only
// proved for the closures that it's passed, so this one has to be able to fail. These claims are
// about the closure itself, where `each`'s own are about the helper that calls it.
fn record_until<T: Owned + Copy, M: Measure<T>>(
  sequence: Sequence<T, M>,
  span: Span,
  stop: Int,
  edit seen: List<Token<T>>,
) fails Stopped {
  require span.end <= sequence.size(), seen.is_empty()
  claim terminates
  claim never panics
  spec stops = span.start <= stop < span.end
  claim if stops { fails Stopped { at } and at == stop } else { succeeds }
  claim identical(seen, sequence.contents()[span.start..if stops { stop + 1 } else { span.end }])

  sequence.each(span, (at, kind, value) => {
    invariant identical(seen, sequence.contents()[span.start..at])
    invariant not (span.start <= stop < at)

    seen.push(Token { kind, value })
    if at == stop { fail Stopped { at } }
  })
}

// A closure of `each` may walk the sequence too, and neither walk disturbs the other.
pub fn read_inside_each(sequence: Sequence<Int>, span: Span) -> List<Token<Int>> {
  require span.end <= sequence.size()
  claim identical(result, sequence.contents()[span.start..span.end])

  var tokens = List<Token<Int>>()
  sequence.each(span, (at, _, _) => {
    invariant identical(tokens, sequence.contents()[span.start..at])

    tokens.append(sequence.tokens(Span { start: at, end: at + 1 }))
  })

  tokens
}

// The package's claims count the extents that its measure reads. These are the ones that were
// given.
pub fn read_extent(sequence: MeasuredSequence<Int>, at: Size) -> Extent {
  require at < sequence.size()
  claim result == sequence.extents()[at] == sequence.contents()[at].value.extent

  sequence.extent(at)
}

// Generic code is only proved for the types that it's given, so these make every call on both kinds
// of sequence. test/calls_are_listed.sh checks that none is missing.
pub fn call_without_extents(edit sequence: Sequence<Int>) { make_shared_calls(edit sequence, 0) }

pub fn call_with_extents(edit sequence: MeasuredSequence<Int>, value: Measured<Int>) {
  _ = (sequence.place(0), sequence.token_at_offset(0), sequence.token_at(0, 0))
  _ = (sequence.span_of_offsets(0, 0), sequence.span_of_lines(0, 0), sequence.total_width())
  make_shared_calls(edit sequence, value)
}

fn make_shared_calls<T: Owned + Copy, M: Measure<T>>(edit sequence: Sequence<T, M>, value: T) {
  // This has the lemma proved for both kinds too.
  proof sequence.tree_is_short()
  insert(edit sequence, 0, :plain, value)
  all = sequence.whole()
  _ = (sequence.kind(0), sequence.value(0), sequence.tokens(all), sequence.partner(0))
  _ = (
    sequence.depth(0),
    sequence.enclosing(0),
    sequence.unmatched(all),
    sequence.unmatched_count(),
  )
  _ = (sequence.next_sibling(0), sequence.previous_sibling(0), sequence.expand(all))
  _ = (sequence.is_balanced(all), sequence.grow(all), sequence.item(0))
  var seen = List<Token<T>>()
  record_until(sequence, all, 0, edit seen) catch _ {}
  _ = replace_token(edit sequence, 0, :plain, value)
  sequence.remove(0)
  _ = wrap(edit sequence, Span { start: 0, end: 0 }, value, value) catch _ { return }
  _ = sequence.stretch(0, :forward)
  clipboard = sequence.remove_all(sequence.whole())
  insert_all(edit sequence, 0, clipboard)
  _ = (Sequence<T, M>.new(), of<T, M>(clipboard))
}

// These are the claims of the calls that add tokens. Each does what its `_within_limits` half does,
// and only panics at a limit that it would pass.
// Release trick: inline limits. That's why the calls can't have these claims themselves.
fn of<T: Owned + Copy, M: Measure<T>>(tokens: List<Token<T>>) -> Sequence<T, M> {
  claim terminates
  claim never panics except [too_wide]
  claim before too_wide() { M.width(tokens) > 1 << 48 }
  claim identical(result.contents(), tokens)

  Sequence.of(tokens)
}

fn insert<T: Owned + Copy, M: Measure<T>>(
  edit sequence: Sequence<T, M>,
  gap: Size,
  kind: Kind,
  value: T,
) {
  require gap <= sequence.size()
  claim terminates
  claim never panics except [too_large, too_wide, "deep recursion"]
  claim before too_large() { (old sequence).size() + 1 > 1 << 48 }
  claim before too_wide() { (old sequence).width() + M.extent_of(value).width > 1 << 48 }
  claim identical(
    sequence.contents(),
    spliced((old sequence).contents(), gap, gap, [Token { kind, value }]),
  )

  sequence.insert(gap, kind, value)
}

fn insert_all<T: Owned + Copy, M: Measure<T>>(
  edit sequence: Sequence<T, M>,
  gap: Size,
  tokens: List<Token<T>>,
) {
  require gap <= sequence.size()
  claim terminates
  claim never panics except [too_large, too_wide, "deep recursion"]
  claim before too_large() { (old sequence).size() + tokens.size > 1 << 48 }
  claim before too_wide() { (old sequence).width() + M.width(tokens) > 1 << 48 }
  claim identical(sequence.contents(), spliced((old sequence).contents(), gap, gap, tokens))

  sequence.insert_all(gap, tokens)
}

fn replace_token<T: Owned + Copy, M: Measure<T>>(
  edit sequence: Sequence<T, M>,
  at: Size,
  kind: Kind,
  value: T,
) -> Token<T> {
  require at < sequence.size()
  claim terminates
  claim never panics except [too_wide, "deep recursion"]
  claim before too_wide() {
    M.width((old sequence).contents().with_item_at(at, Token { kind, value })) > 1 << 48
  }

  claim identical(
    sequence.contents(),
    (old sequence).contents().with_item_at(at, Token { kind, value }),
  )
  claim identical(result, (old sequence).contents()[at])
  claim if kind == result.kind { sequence.kinds() == (old sequence).kinds() }

  sequence.replace(at, kind, value)
}

fn wrap<T: Owned + Copy, M: Measure<T>>(
  edit sequence: Sequence<T, M>,
  span: Span,
  opener: T,
  closer: T,
) -> Pair fails Unbalanced {
  require span.end <= sequence.size()
  claim terminates
  claim never panics except [too_large, too_wide, "deep recursion"]
  claim before too_large() { (old sequence).size() + 2 > 1 << 48 }
  claim before too_wide() {
    (old sequence).width() + M.extent_of(opener).width + M.extent_of(closer).width > 1 << 48
  }

  spec was = old sequence
  spec wrapped = [Token { kind: :opener, value: opener }]
    + was.contents()[span.start..span.end]
    + [Token { kind: :closer, value: closer }]
  claim fails == not is_balanced(was.kinds(), span.start, span.end)
  claim if fails { identical(sequence, was) }
  claim if fails Unbalanced { span: refused } { refused == span }
  claim if succeeds {
    identical(sequence.contents(), spliced(was.contents(), span.start, span.end, wrapped))
      and result.opener == span.start
      and is_pair(sequence.kinds(), result.opener, result.closer)
      and keeps_pairs(was.kinds(), sequence.kinds(), span.start, span.end)
  }

  sequence.wrap(span, opener, closer)
}
