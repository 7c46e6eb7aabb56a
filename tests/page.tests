// The tokens' text, laid end to end and counted a character at a time. Nothing here reads an extent
// or calls the package's logic.

import nesting { Place }

pub data Page { gaps: List<Place>, cells: List<Cell> = [] }

// One character of the text, and the token that it belongs to.
pub data Cell { place: Place, token: Size, is_break: Bool }

pub fn Page.new(texts: [Text]) -> Page {
  var here = Place { offset: 0, line: 0, column: 0 }, page = Page { gaps: [here] }
  for token, text in texts {
    for character in text.bytes {
      page.cells.push(Cell { place: here, token, is_break: character == '\n' })
      here.offset += 1
      here.column += 1
      if character == '\n' { (here.line, here.column) = (here.line + 1, 0) }
    }

    page.gaps.push(here)
  }

  page
}

pub fn Page.token_at_offset(self, offset: Int) -> Size? { @cells.get(offset)?.token }

pub fn Page.token_at(self, line: Int, column: Int) -> Size? {
  @cells.first_where(cell => {
    cell.place.line == line and (cell.place.column == column or cell.is_break)
  })?.token
}
