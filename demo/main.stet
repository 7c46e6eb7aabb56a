// Edits a line of Lisp as an editor would, and underlines what each query finds.

import nesting { Kind, Sequence, Span, Token }

table kind_of(character: Char) -> Kind {
  '('  => :opener
  ')'  => :closer
  else => :plain
}

// An editor would use its own lexer. Here each character is a token.
fn lex(text: Str) -> List<Token<Char>> {
  text.char_list().map(value => Token { kind: kind_of(value), value })
}

fn show(title: Str, code: Sequence<Char>, is_marked: fn(Int) -> Bool) {
  var line = "", marks = ""
  code.each(code.whole(), (at, _, character) => {
    line.push_char(character)
    marks.push(if is_marked(at) { '^' } else { ' ' })
  })

  Console.print("{title}\n  {line}\n  {marks.trim_end()}")
}

fn show_span(title: Str, code: Sequence<Char>, span: Span) {
  show(title, code, at => span.start <= at < span.end)
}

fn main() {
  var code = Sequence.of(lex("(* (+ a b) (- c d)"))
  unmatched = code.unmatched(code.whole())
  show("One bracket is unmatched:", code, at => unmatched.has(at))

  code.insert(code.size(), :closer, ')')
  show("A keystroke gives it a partner:", code, at => at == 0 or at == code.partner(0))

  if code.enclosing(6) is some(pair) {
    show_span("The pair around a, at depth {code.depth(6)}:", code, pair.outside())
  }

  selection = Span { start: 8, end: 13 }
  show_span("This selection separates two pairs:", code, selection)
  grown = code.grow(selection)
  show_span("So it grows:", code, grown)

  pair = code.wrap(grown, '[', ']') catch e {
    Log.line("can't wrap: {e}")
    return
  }

  show_span("And now it can be wrapped:", code, pair.outside())
}
