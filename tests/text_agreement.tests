// Compares a measured sequence with its text as it's edited, and with one that has no extents.

import nesting { Direction, Kind, Measured, MeasuredSequence, Place, Sequence, Span, Token }
import random
import ./page { Page }
import ./sample { measured, partly_typed, span, token }

const texts: List<Text> = ["", "a", "\n", "bc", "d\n", "\ne", "fg\n\nh"]

// A position is taken modulo the number of places that there are, and so is a text's number.
type Step =
  | move_to(u32)
  | insert(Kind, u8)
  | backspace
  | delete
  | replace(Kind, u8)
  | wrap(u32)
  | stretch(Direction)
  | cut(u32)
  | paste

// Makes each edit to `code` and to `plain`, which has the same values and ignores their extents.
type Editor {
  code: MeasuredSequence<Text>,
  plain: Sequence<Measured<Text>>,
  cursor: Size = 0,
  clipboard: List<Token<Measured<Text>>> = [],
}

fn Editor.new(tokens: [Token<Measured<Text>>], typed: Span = span(0, 0)) -> Editor {
  Editor { code: partly_typed(tokens, typed), plain: partly_typed(tokens, typed) }
}

fn Editor.apply(edit self, step: Step) {
  match step {
    :move_to(pick) => @cursor = Int(pick) % (@code.size() + 1)
    :insert(kind, pick) => {
      @code.insert(@cursor, kind, picked(pick))
      @plain.insert(@cursor, kind, picked(pick))
      @cursor += 1
    }
    :backspace => if @cursor > 0 {
      @cursor -= 1
      @apply(:delete)
    }
    :delete => if @cursor < @code.size() { expect @code.remove(@cursor) == @plain.remove(@cursor) }
    :replace(kind, pick) => if @cursor > 0 {
      expect @code.replace(@cursor - 1, kind, picked(pick))
        == @plain.replace(@cursor - 1, kind, picked(pick))
    }
    :wrap(count) => {
      grown = @plain.grow(span(@cursor, min(@cursor + count, @code.size())))
      _ = @code.wrap(grown, measured("do\n"), measured("end")) catch _ {}
      _ = @plain.wrap(grown, measured("do\n"), measured("end")) catch _ {}
    }
    :stretch(direction) => if @plain.enclosing(@cursor) is some(pair) {
      expect @code.stretch(pair.closer, direction) == @plain.stretch(pair.closer, direction)
    }
    :cut(count) => {
      selection = span(@cursor, min(@cursor + count, @code.size()))
      @clipboard = @code.remove_all(selection)
      expect @clipboard == @plain.remove_all(selection)
    }
    :paste => {
      @code.insert_all(@cursor, @clipboard)
      @plain.insert_all(@cursor, @clipboard.take())
    }
  }
}

fn picked(pick: Int) -> Measured<Text> { measured(texts[pick % texts.size]) }

fn Editor.page(self) -> Page {
  Page(@plain.tokens(@plain.whole()).map(each => each.value.value))
}

fn Editor.check_gap(self, page: Page, gap: Size) {
  expect @code.place(gap) == page.gaps[gap]
  @check_lookups(page, page.gaps[gap])
  expect @code.depth(gap) == @plain.depth(gap) and @code.enclosing(gap) == @plain.enclosing(gap)
  if gap < @plain.size() {
    expect @code.partner(gap) == @plain.partner(gap)
    expect @code.extent(gap) == @plain.value(gap).extent
  }
}

// Looks at a place, and a little to the right of it and below it.
fn Editor.check_lookups(self, page: Page, place: Place) {
  Place { offset, line, column } = place
  for more in 0..3 {
    expect @code.token_at_offset(offset + more) == page.token_at_offset(offset + more)
    expect @code.token_at(line, column + more) == page.token_at(line, column + more)
    expect @code.token_at(line + more, 0) == page.token_at(line + more, 0)
    expect @code.span_of_lines(line, line + more) == page.span_of_lines(line, line + more)
    expect @code.span_of_lines(line + more, line + 2) == page.span_of_lines(line + more, line + 2)
    for from in offset..=offset + more {
      expect @code.span_of_offsets(from, offset + more) == page.span_of_offsets(from, offset + more)
    }
  }
}

fn Editor.check_everything(self) {
  page = @page()
  expect @code.tokens(@code.whole()) == @plain.tokens(@plain.whole())
  expect @code.unmatched(@code.whole()) == @plain.unmatched(@plain.whole())
  expect @code.total_width() == page.gaps[@plain.size()].offset
  for gap in 0..=@plain.size() { @check_gap(page, gap) }
}

test "every sequence of up to three texts agrees with its page, wherever it was typed into" {
  size = each(0..=3)
  end = each(0..=size)
  start = each(0..=end)
  for number in 0..texts.size.pow(size) {
    picks = List.filled_by(size, digit => u8(number / texts.size.pow(digit) % texts.size))
    Editor(picks.map(pick => token(:plain, texts[pick])), span(start, end)).check_everything()
  }
}

test "generated edits agree with the page" (steps: List<Step>) {
  var editor = Editor([])
  for step in steps { editor.apply(step) }
  editor.check_everything()
}

fn random_step(edit rng: random.Rng) -> Step {
  kind = Kind.all[rng.below(3)]
  pick = u8(rng.below(texts.size))
  match rng.below(10) {
    0 | 1 => :backspace
    2 | 3 => :replace(kind, pick)
    else => :insert(kind, pick)
  }
}

// Each run uses just the first few texts, so that whole nodes have no width or no break.
fn random_tokens(edit rng: random.Rng, runs: Int) -> List<Token<Measured<Text>>> {
  var tokens = List<Token<Measured<Text>>>()
  for _ in 0..runs {
    variety = 1 + rng.below(texts.size)
    for _ in 0..500 {
      tokens.push(token(Kind.all[rng.below(3)], texts[rng.below(variety)]))
    }
  }

  tokens
}

test "a long sequence agrees with its page as its nodes are split and merged" {
  set_time_limit(120s)
  (runs, rounds) = each((1, 100), (14, 100), (40, 60), (470, 5))
  var rng = random.new(runs), editor = Editor(random_tokens(edit rng, runs))
  for _ in 0..rounds {
    count = u32(rng.below(1 << rng.below(15)))
    for step in [Step.cut(count), :paste, :wrap(count), :stretch(:forward), :stretch(:backward)] {
      editor.apply(step)
      editor.cursor = rng.below(editor.code.size() + 1)
    }

    for _ in 0..rng.below(1 << rng.below(10)) { editor.apply(:delete) }
    for _ in 0..rng.below(1 << rng.below(11)) { editor.apply(random_step(edit rng)) }

    page = editor.page()
    for _ in 0..40 {
      distance = rng.between(-1, 1) * rng.below(1 << rng.below(19))
      editor.check_gap(page, (editor.cursor + distance).floor_mod(editor.code.size() + 1))
    }
  }
}
