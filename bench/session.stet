// An editor's session in a large source file. The answers are added up and printed, so two builds
// can be compared, and the compiler can't leave out the work.
//
// Usage: session [--extents] [TOKENS BURSTS]

import nesting {
  Extent, Kind, Measure, Measured, MeasuredSequence, NoExtents, Sequence, Span, Token, WithExtents,
}
import random

const deepest = 30
const burst_size = 40
const screen_size = 600
const longest_selection = 200
const longest_cut = 10_000

// What differs between the two sessions. In both, a token's value stands for a number.
trait Mode<T: Owned, M: Measure<T>>: Owned {
  value_of(number: Int) -> T
  number_of(value: T) -> Int
  convert_cursor(code: Sequence<T, M>, cursor: Size) -> Int
}

data TokensOnly {}

TokensOnly is Mode<Int, NoExtents> {
  fn value_of(number: Int) -> Int { number }
  fn number_of(value: Int) -> Int { value }
  fn convert_cursor(_code: Sequence<Int>, _cursor: Size) -> Int { 0 }
}

data InText {}

InText is Mode<Measured<Int>, WithExtents> {
  // One token in eleven is a line break and its indentation. The others are up to seven wide.
  fn value_of(number: Int) -> Measured<Int> {
    tail = number & 7
    breaks = Int(number % 11 == 0)
    Measured { value: number, extent: Extent { width: breaks + tail, breaks, tail } }
  }

  fn number_of(value: Measured<Int>) -> Int { value.value }

  // Goes from the gap to its place, and back both by the offset and by the line and column.
  fn convert_cursor(code: MeasuredSequence<Int>, cursor: Size) -> Int {
    place = code.place(cursor)
    (code.token_at_offset(place.offset) else 0) + (code.token_at(place.line, place.column) else 0)
  }
}

// A quarter of the tokens are brackets, and one pair is around all the others.
fn source_file<T: Owned>(
  edit rng: random.Rng,
  size: Int,
  value_of: fn(Int) -> T,
) -> List<Token<T>> {
  var depth = 0
  List.filled_by(size, at => {
    roll = rng.below(8)
    kind: Kind = if at == 0 {
      :opener
    } else if size - at <= depth {
      :closer
    } else if roll == 0 and depth < deepest and size - at > depth + 1 {
      :opener
    } else if roll == 1 and depth > 1 {
      :closer
    } else {
      :plain
    }

    depth += kind.step
    Token { kind, value: value_of(at) }
  })
}

type Editor<T: Owned, M: Measure<T>, How: Mode<T, M>> {
  code: Sequence<T, M>,
  rng: random.Rng,
  cursor: Size = 0,
  total: Int = 0,
}

fn Editor.press_key(edit self, value: Int) {
  roll = @rng.below(10)
  if roll >= 2 {
    @code.insert(
      @cursor,
      if roll == 2 { :opener } else if roll == 3 { :closer } else { :plain },
      How.value_of(value),
    )
    @cursor += 1
  } else if @cursor > 0 {
    @cursor -= 1
    @total += How.number_of(@code.remove(@cursor).value)
  }

  if @cursor > 0 { @total += @code.partner(@cursor - 1) else 0 }
  if @code.enclosing(@cursor) is some(pair) { @total += pair.opener + pair.closer }
  @total += @code.depth(@cursor) + @code.unmatched_count()
}

fn Editor.draw(edit self) {
  start = max(@cursor - screen_size / 2, 0)
  screen = Span { start, end: min(start + screen_size, @code.size()) }
  var sum = 0
  @code.each(screen, (_, kind, value) => sum += How.number_of(value) + Int(kind))
  @total += sum + @code.unmatched(screen).sum()
}

fn Editor.step_over_siblings(edit self) {
  if @cursor == @code.size() { return }
  var at = @cursor
  for _ in 0..10 {
    sibling = @code.next_sibling(at) else break
    at = sibling.start
    @total += sibling.end
  }
}

fn Editor.expand_selection(edit self) {
  var selection = Span { start: @cursor, end: @cursor }
  for _ in 0..5 {
    selection = @code.expand(selection) else break
    @total += selection.start + selection.end
  }
}

fn Editor.wrap_selection(edit self) {
  end = min(@cursor + @rng.below(longest_selection + 1), @code.size())
  grown = @code.grow(Span { start: @cursor, end })
  @total += grown.start + grown.end
  if @code.is_balanced(grown) {
    @total += @code.wrap(grown, How.value_of(-1), How.value_of(-2)).closer
  }
}

fn Editor.cut_and_paste(edit self) {
  start = @rng.below(@code.size() + 1)
  end = min(start + @rng.below(longest_cut + 1), @code.size())
  clipboard = @code.remove_all(Span { start, end })
  @code.insert_all(@rng.below(@code.size() + 1), clipboard)
}

fn run<T: Owned, M: Measure<T>, How: Mode<T, M>>(size: Int, bursts: Int) {
  var rng = random.new(1)
  tokens = source_file(edit rng, size, How.value_of)
  start = Clock.monotonic()
  var editor = Editor<T, M, How> { code: Sequence<T, M>.of(tokens), rng }
  loaded = Clock.monotonic()
  for burst in 1..=bursts {
    editor.cursor = editor.rng.below(editor.code.size() + 1)
    for _ in 0..burst_size {
      editor.press_key(burst)
      editor.total += How.convert_cursor(editor.code, editor.cursor)
    }

    editor.draw()
    editor.step_over_siblings()
    editor.expand_selection()
    editor.wrap_selection()
    if burst % 100 == 0 { editor.cut_and_paste() }
  }

  Log.line("loaded in {loaded - start}, and edited in {Clock.monotonic() - loaded}")
  Console.print(
    "{editor.code.size()} tokens, {editor.code.unmatched_count()} unmatched, sum {editor.total}"
  )
}

fn main() {
  args = Env.args()
  has_extents = args is ["--extents", ..]
  var size = 2_000_000, bursts = 75_000
  if args[Int(has_extents)..] is [tokens, count] {
    size = tokens.to_int() else panic("TOKENS is a number")
    bursts = count.to_int() else panic("BURSTS is a number")
  }

  if has_extents {
    run<Measured<Int>, WithExtents, InText>(size, bursts)
  } else {
    run<Int, NoExtents, TokensOnly>(size, bursts)
  }
}
