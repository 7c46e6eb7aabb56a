#!/bin/sh
# Releases claims that ask every question, beside the edit that shares the most helpers with them.
set -eu
. test/helpers/project.sh
. test/helpers/questions.sh

release questions <<END
import local/nesting

pub type Value = Text

$(questions)

pub fn cut(edit code: nesting.MeasuredSequence<Value>) { code.remove(0) }

fn main() { Console.print("{nesting.Sequence<Value>.new().size()}") }
END
prints 0
