// Ways to write a sequence down in a test.

import nesting { Extent, Kind, Measured, Sequence, Span, Token }

// Makes a token of each character. Only ( and ) are brackets.
pub fn lex(text: Str) -> List<Token<Char>> {
  text.char_list().map(value => Token { kind: kind_of(value), value })
}

table kind_of(character: Char) -> Kind {
  '('  => :opener
  ')'  => :closer
  else => :plain
}

pub fn sample(text: Str) -> Sequence<Char> { Sequence.of(lex(text)) }

pub fn spelled(sequence: Sequence<Char>) -> Text {
  var text = ""
  sequence.each(sequence.whole(), (_, _, character) => text.push_char(character))
  text
}

pub fn span(start: Size, end: Size) -> Span { Span { start, end } }

pub fn measured(text: Str) -> Measured<Text> {
  tail = text.cut_last('\n').1 else text
  Measured {
    value: text,
    extent: Extent { width: text.size, breaks: text.count("\n"), tail: tail.size },
  }
}

pub fn token(kind: Kind, text: Str) -> Token<Measured<Text>> {
  Token { kind, value: measured(text) }
}
