// The spec's words, done slowly and plainly. Nothing here calls the package's logic.

import nesting { Direction, Kind, Pair, Span }

// What a left-to-right scan with a stack finds. `depths` has an item for each gap.
pub data Scan { kinds: List<Kind>, partners: List<Size?>, depths: List<Size>, pairs: List<Pair> }

pub fn Scan.new(kinds: [Kind]) -> Scan {
  var scan = Scan { kinds, partners: kinds.map(_ => none), depths: [0], pairs: [] }
  var stack = List<Size>()
  for at, kind in kinds {
    if kind == :opener { stack.push(at) }
    if kind == :closer and stack.pop() is some(opener) {
      scan.partners[opener] = at
      scan.partners[at] = opener
      scan.pairs.push(Pair { opener, closer: at })
    }

    scan.depths.push(stack.size)
  }

  scan
}

pub fn Scan.enclosing(self, gap: Int) -> Pair? {
  @pairs.filter(pair => pair.opener < gap <= pair.closer).min_by(pair => pair.closer - pair.opener)
}

pub fn Scan.unmatched(self, span: Span) -> List<Size> {
  var found = List<Size>()
  for at in span.start..span.end {
    if @kinds[at] != :plain and @partners[at] is none { found.push(at) }
  }

  found
}

pub fn Scan.separates_a_pair(self, span: Span) -> Bool {
  @pairs.any(pair => holds(span, pair.opener) != holds(span, pair.closer))
}

pub fn Scan.is_balanced(self, span: Span) -> Bool {
  @unmatched(span).is_empty() and not @separates_a_pair(span)
}

// Takes in the partner of each selected bracket, until that adds nothing.
pub fn Scan.grow(self, selection: Span) -> Span {
  var start = selection.start, end = selection.end
  for at in selection.start..selection.end {
    partner = @partners[at] else continue
    start = min(start, partner)
    end = max(end, partner + 1)
  }

  grown = Span { start, end }
  if grown == selection { grown } else { @grow(grown) }
}

pub fn Scan.expand(self, selection: Span) -> Span? {
  var candidates: List<Span> = [@grow(selection), Span { start: 0, end: @kinds.size }]
  for pair in @pairs {
    inside = Span { start: pair.opener + 1, end: pair.closer }
    outside = Span { start: pair.opener, end: pair.closer + 1 }
    if covers(inside, selection) { candidates.extend([inside, outside]) }
  }

  candidates
    .filter(span => span != selection and covers(span, selection))
    .min_by(span => span.end - span.start)
}

pub fn Scan.item(self, at: Size) -> Span { @grow(Span { start: at, end: at + 1 }) }

// Siblings are items that touch, and have the same pair around them.
pub fn Scan.next_sibling(self, at: Size) -> Span? {
  end = @item(at).end
  if end == @kinds.size or @enclosing(end)?.closer == end { none } else { @item(end) }
}

pub fn Scan.previous_sibling(self, at: Size) -> Span? {
  start = @item(at).start
  if start == 0 or @enclosing(start)?.opener == start - 1 { none } else { @item(start - 1) }
}

// The old positions in their order after a stretch, or none if that changes nothing. The pair wraps
// its sibling along with all that it held, and only a balanced range can be wrapped.
pub fn Scan.stretched(self, at: Size, direction: Direction) -> List<Size>? {
  if @partners[at] is none { return none }
  own = @item(at)
  sibling = try if direction == :forward { @next_sibling(at) } else { @previous_sibling(at) }
  if not @is_balanced(sibling) { return none }

  held = positions(own.start + 1, own.end - 1)
  added = positions(sibling.start, sibling.end)
  positions(0, min(own.start, sibling.start))
    + [own.start]
    + (if direction == :forward { held + added } else { added + held })
    + [own.end - 1]
    + positions(max(own.end, sibling.end), @kinds.size)
}

fn positions(start: Int, end: Int) -> List<Size> {
  List.filled_by(end - start, i => Size(start + i))
}

pub fn covers(outer: Span, inner: Span) -> Bool {
  outer.start <= inner.start and inner.end <= outer.end
}

fn holds(span: Span, at: Int) -> Bool { span.start <= at < span.end }
