#!/bin/sh
# Releases RELEASING.md's way to make a claim about an edit, or `of`, that the program never runs.
set -eu
. test/helpers/project.sh

release unused_edits <<'END'
import local/nesting { Sequence, Token }

fn opened(tokens: List<Token<Text>>) -> Sequence<Text> {
  claim result.size() == tokens.size + 1 and result.kind(0) == :opener

  var code = Sequence.of(tokens)
  code.insert(0, :opener, "(")
  code
}

fn main() { Console.print("{Sequence<Text>.new().size()}") }
END
prints 0
