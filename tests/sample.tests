// Ways to write a sequence down in a test.

import nesting { Extent, Kind, Measure, Measured, MeasuredSequence, Sequence, Span, Token }

// A value that can't be copied.
pub unique type Ticket { pub number: Int }

// Makes a token of each character. Square brackets count too, to show which bracket went where.
pub fn lex(text: Str) -> List<Token<Char>> {
  text.char_list().map(value => Token { kind: kind_of(value), value })
}

table kind_of(character: Char) -> Kind {
  '(' or '[' => :opener
  ')' or ']' => :closer
  else       => :plain
}

pub fn sample(text: Str) -> Sequence<Char> { Sequence.of(lex(text)) }

// Makes a sequence of all the tokens. Those in a span are typed last, so they aren't in its tree
// yet.
pub fn partly_typed<T: Owned + Copy, M: Measure<T>>(
  tokens: [Token<T>],
  typed: Span,
) -> Sequence<T, M> {
  var sequence = Sequence<T, M>.of(tokens[..typed.start] + tokens[typed.end..])
  for at in typed.start..typed.end { sequence.insert(at, tokens[at].kind, tokens[at].value) }
  sequence
}

pub fn spelled(sequence: Sequence<Char>) -> Text {
  var text = ""
  sequence.each(sequence.whole(), (_, _, character) => text.push_char(character))
  text
}

pub fn span(start: Size, end: Size) -> Span { Span { start, end } }

pub fn measured(text: Str) -> Measured<Text> {
  tail = text.cut_last('\n').1 else text
  Measured {
    value: text,
    extent: Extent { width: text.size, breaks: text.count("\n"), tail: tail.size },
  }
}

pub fn token(kind: Kind, text: Str) -> Token<Measured<Text>> {
  Token { kind, value: measured(text) }
}

// Types a token for each text. One that starts with a bracket is of that kind.
pub fn typed_texts(texts: [Str]) -> MeasuredSequence<Text> {
  tokens = texts.map(text => token(kind_of(Char(text[0])), text))
  partly_typed(tokens, span(0, tokens.size))
}
