# Lemmas whose claims ask every question, of both kinds of sequence. A lemma runs no code, so the
# program that includes these decides what runs. It also declares the type Value.

# shared_questions: prints the claims that suit either kind. `tokens` also makes a call of `each`.
shared_questions() {
  cat <<'END'
  require code.size() == 1, code.kinds()[0] == :plain
  claim code.kind(0) == :plain
  claim identical(code.value(0), code.contents()[0].value)
  claim code.tokens(code.whole()).size == 1
  claim code.partner(0) is none
  claim code.depth(1) == 0
  claim code.enclosing(0) is none
  claim code.item(0) == code.whole()
  claim code.next_sibling(0) is none
  claim code.previous_sibling(0) is none
  claim not code.unmatched(code.whole()).has(0)
  claim code.unmatched_count() == 0
  claim code.is_balanced(code.whole())
  claim code.grow(code.whole()) == code.whole()
  claim code.expand(code.whole()) is none
END
}

questions() {
  cat <<END
pub proof fn ask_plain(code: nesting.Sequence<Value>) {
$(shared_questions)
}

pub proof fn ask_measured(code: nesting.MeasuredSequence<Value>) {
  require code.extents() == [nesting.Extent { width: 3, breaks: 0, tail: 3 }]
$(shared_questions)
  claim code.extent(0).width == 3
  claim code.total_width() == 3
  claim code.place(1).offset == 3
  claim code.token_at_offset(2) == 0
  claim code.token_at(0, 2) == 0
  claim code.span_of_offsets(0, 3) == code.whole()
  claim code.span_of_lines(0, 0) == code.whole()
}
END
}
