// The tokens' text, laid end to end and counted a character at a time. Nothing here reads an extent
// or calls the package's logic.

import nesting { Place, Span }

pub data Page { gaps: List<Place>, cells: List<Cell> = [] }

// One character of the text, and the token that it belongs to.
pub data Cell { place: Place, token: Size, is_break: Bool }

pub fn Page.new(texts: [Text]) -> Page {
  var here = Place { offset: 0, line: 0, column: 0 }, page = Page { gaps: [here] }
  for token, text in texts {
    for character in text.bytes {
      page.cells.push(Cell { place: here, token, is_break: character == '\n' })
      here.offset += 1
      here.column += 1
      if character == '\n' { (here.line, here.column) = (here.line + 1, 0) }
    }

    page.gaps.push(here)
  }

  page
}

pub fn Page.token_at_offset(self, offset: Int) -> Size? { @cells.get(offset)?.token }

pub fn Page.token_at(self, line: Int, column: Int) -> Size? {
  @cells.first_where(cell => {
    cell.place.line == line and (cell.place.column == column or cell.is_break)
  })?.token
}

pub fn Page.span_of_offsets(self, from: Int, to: Int) -> Span {
  start = min(from, @cells.size)
  selected = @cells[start..min(to, @cells.size)].map(cell => cell.token)
  if span_of(selected) is some(span) { return span }
  if @gaps.find_where(place => place.offset == start) is some(gap) {
    return Span { start: gap, end: gap }
  }

  Span { start: @cells[start].token, end: @cells[start].token + 1 }
}

pub fn Page.span_of_lines(self, first: Int, last: Int) -> Span {
  size = @gaps.size - 1
  var shown = @cells.filter(cell => first <= cell.place.line <= last).map(cell => cell.token)
  for at in 0..size {
    if @gaps[at] == @gaps[at + 1] and first <= @gaps[at].line <= last { shown.push(at) }
  }

  span_of(shown) else Span { start: size, end: size }
}

fn span_of(tokens: [Size]) -> Span? { Span { start: try tokens.min(), end: 1 + try tokens.max() } }
