// An editor's session in a large source file, as TICKET.md describes it. The answers are added up
// and printed, so two builds can be compared, and the compiler can't leave out the work.
//
// Usage: session [TOKENS BURSTS]

import nesting { Kind, Sequence, Span, Token }
import random

const deepest = 30
const burst_size = 40
const screen_size = 600
const longest_selection = 200
const longest_cut = 10_000

// A quarter of the tokens are brackets, and one pair is around all the others.
fn source_file(edit rng: random.Rng, size: Int) -> List<Token<Int>> {
  var depth = 0
  List.filled_by(size, at => {
    roll = rng.below(8)
    kind: Kind = if at == 0 {
      :opener
    } else if size - at <= depth {
      :closer
    } else if roll == 0 and depth < deepest and size - at > depth + 1 {
      :opener
    } else if roll == 1 and depth > 1 {
      :closer
    } else {
      :plain
    }

    depth += kind.step
    Token { kind, value: at }
  })
}

type Editor { code: Sequence<Int>, rng: random.Rng, cursor: Size = 0, total: Int = 0 }

fn Editor.press_key(edit self, value: Int) {
  roll = @rng.below(10)
  if roll >= 2 {
    @code.insert(
      @cursor,
      if roll == 2 { :opener } else if roll == 3 { :closer } else { :plain },
      value,
    )
    @cursor += 1
  } else if @cursor > 0 {
    @cursor -= 1
    @total += @code.remove(@cursor).value
  }

  if @cursor > 0 { @total += @code.partner(@cursor - 1) else 0 }
  if @code.enclosing(@cursor) is some(pair) { @total += pair.opener + pair.closer }
  @total += @code.depth(@cursor) + @code.unmatched_count()
}

fn Editor.draw(edit self) {
  start = max(@cursor - screen_size / 2, 0)
  screen = Span { start, end: min(start + screen_size, @code.size()) }
  var sum = 0
  @code.each(screen, (_, kind, value) => sum += value + Int(kind))
  @total += sum + @code.unmatched(screen).sum()
}

fn Editor.step_over_siblings(edit self) {
  if @cursor == @code.size() { return }
  var at = @cursor
  for _ in 0..10 {
    sibling = @code.next_sibling(at) else break
    at = sibling.start
    @total += sibling.end
  }
}

fn Editor.expand_selection(edit self) {
  var selection = Span { start: @cursor, end: @cursor }
  for _ in 0..5 {
    selection = @code.expand(selection) else break
    @total += selection.start + selection.end
  }
}

fn Editor.wrap_selection(edit self) {
  end = min(@cursor + @rng.below(longest_selection + 1), @code.size())
  grown = @code.grow(Span { start: @cursor, end })
  @total += grown.start + grown.end
  if @code.is_balanced(grown) { @total += @code.wrap(grown, -1, -2).closer }
}

fn Editor.cut_and_paste(edit self) {
  start = @rng.below(@code.size() + 1)
  end = min(start + @rng.below(longest_cut + 1), @code.size())
  clipboard = @code.remove_all(Span { start, end })
  @code.insert_all(@rng.below(@code.size() + 1), clipboard)
}

fn main() {
  var size = 2_000_000, bursts = 75_000
  if Env.args() is [tokens, count] {
    size = tokens.to_int() else panic("TOKENS is a number")
    bursts = count.to_int() else panic("BURSTS is a number")
  }

  var rng = random.new(1)
  tokens = source_file(edit rng, size)
  start = Clock.monotonic()
  var editor = Editor { code: Sequence.of(tokens), rng }
  loaded = Clock.monotonic()
  for burst in 1..=bursts {
    editor.cursor = editor.rng.below(editor.code.size() + 1)
    for _ in 0..burst_size { editor.press_key(burst) }
    editor.draw()
    editor.step_over_siblings()
    editor.expand_selection()
    editor.wrap_selection()
    if burst % 100 == 0 { editor.cut_and_paste() }
  }

  Log.line("loaded in {loaded - start}, and edited in {Clock.monotonic() - loaded}")
  Console.print(
    "{editor.code.size()} tokens, {editor.code.unmatched_count()} unmatched, sum {editor.total}"
  )
}
