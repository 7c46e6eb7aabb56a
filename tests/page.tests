// The tokens' text, laid end to end and counted a character at a time. Nothing here reads an extent
// or calls the package's logic.

import nesting { Place }

// `gaps` has the place of each gap.
pub data Page { gaps: List<Place> }

pub fn Page.new(texts: [Text]) -> Page {
  var here = Place { offset: 0, line: 0, column: 0 }, page = Page { gaps: [here] }
  for text in texts {
    for character in text.bytes {
      here.offset += 1
      here.column += 1
      if character == '\n' { (here.line, here.column) = (here.line + 1, 0) }
    }

    page.gaps.push(here)
  }

  page
}
