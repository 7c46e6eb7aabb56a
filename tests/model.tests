// The spec's words, done slowly and plainly. Nothing here calls the package's logic.

import nesting { Kind, Pair, Span }

// What a left-to-right scan with a stack finds. `depths` has an item for each gap.
pub data Scan { kinds: List<Kind>, partners: List<Size?>, depths: List<Size>, pairs: List<Pair> }

pub fn Scan.new(kinds: [Kind]) -> Scan {
  var scan = Scan { kinds, partners: kinds.map(_ => none), depths: [0], pairs: [] }
  var stack = List<Size>()
  for at, kind in kinds {
    if kind == :opener { stack.push(at) }
    if kind == :closer and stack.pop() is some(opener) {
      scan.partners[opener] = at
      scan.partners[at] = opener
      scan.pairs.push(Pair { opener, closer: at })
    }

    scan.depths.push(stack.size)
  }

  scan
}

pub fn Scan.enclosing(self, gap: Int) -> Pair? {
  @pairs.filter(pair => pair.opener < gap <= pair.closer).min_by(pair => pair.closer - pair.opener)
}

pub fn Scan.unmatched(self, span: Span) -> List<Size> {
  var found = List<Size>()
  for at in span.start..span.end {
    if @kinds[at] != :plain and @partners[at] is none { found.push(at) }
  }

  found
}

pub fn Scan.separates_a_pair(self, span: Span) -> Bool {
  @pairs.any(pair => holds(span, pair.opener) != holds(span, pair.closer))
}

pub fn Scan.is_balanced(self, span: Span) -> Bool {
  @unmatched(span).is_empty() and not @separates_a_pair(span)
}

fn holds(span: Span, at: Int) -> Bool { span.start <= at < span.end }
