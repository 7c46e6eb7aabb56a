# Lemmas that claim every question's answer, and that it returns, for both kinds of sequence. A
# lemma runs no code, so the program that includes these decides what runs. It also declares Value.

# shared_questions: prints the claims that suit either kind. `tokens` also makes a call of `each`.
shared_questions() {
  cat <<'END'
  require code.size() == 1, code.kinds()[0] == :plain
  claim code.kind(0) == :plain
  claim identical(code.value(0), code.contents()[0].value)
  claim code.tokens(code.whole()).size == 1
  claim code.partner(0) is none
  claim code.depth(1) == 0
  claim code.enclosing(0) is none
  claim code.item(0) == code.whole()
  claim code.next_sibling(0) is none
  claim code.previous_sibling(0) is none
  claim not code.unmatched(code.whole()).has(0)
  claim code.unmatched_count() == 0
  claim code.is_balanced(code.whole())
  claim code.grow(code.whole()) == code.whole()
  claim code.expand(code.whole()) is none
END
}

# shared_returns: prints claims that those calls return. A user's proof often needs that, and Stet
# works it out by a short search, which can fail even though our own claims are proved. It can't for
# `unmatched`, since it doesn't know that the list fits in memory.
shared_returns() {
  cat <<'END'
  require at < code.size(), gap <= code.size(), span.end <= code.size()
  claim code.kind(at) returns _
  claim code.value(at) returns _
  claim code.tokens(span) returns _
  claim code.partner(at) returns _
  claim code.depth(gap) returns _
  claim code.enclosing(gap) returns _
  claim code.item(at) returns _
  claim code.next_sibling(at) returns _
  claim code.previous_sibling(at) returns _
  claim code.unmatched_count() returns _
  claim code.is_balanced(span) returns _
  claim code.grow(span) returns _
  claim code.expand(span) returns _
END
}

questions() {
  positions='at: Size, gap: Size, span: nesting.Span'
  cat <<END
pub proof fn ask_plain(code: nesting.Sequence<Value>) {
$(shared_questions)
}

pub proof fn ask_measured(code: nesting.MeasuredSequence<Value>) {
  require code.extents() == [nesting.Extent { width: 3, breaks: 0, tail: 3 }]
$(shared_questions)
  claim code.extent(0).width == 3
  claim code.total_width() == 3
  claim code.place(1).offset == 3
  claim code.token_at_offset(2) == 0
  claim code.token_at(0, 2) == 0
  claim code.span_of_offsets(0, 3) == code.whole()
  claim code.span_of_lines(0, 0) == code.whole()
}

pub proof fn plain_returns(code: nesting.Sequence<Value>, $positions) {
$(shared_returns)
}

pub proof fn measured_returns(code: nesting.MeasuredSequence<Value>, $positions, a: Size, b: Size) {
$(shared_returns)
  claim code.extent(at) returns _
  claim code.total_width() returns _
  claim code.place(gap) returns _
  claim code.token_at_offset(a) returns _
  claim code.token_at(a, b) returns _
  claim if a <= b { code.span_of_offsets(a, b) returns _ }
  claim if a <= b { code.span_of_lines(a, b) returns _ }
}
END
}
