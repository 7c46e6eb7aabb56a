// Growing a selection, and stepping from item to item.

part of nesting

// Returns the smallest span that holds a selection and separates no pair. An unmatched bracket
// isn't part of a pair, so it doesn't make a selection grow.
pub fn Sequence.grow(self, selection: Span) -> Span {
  require selection.end <= @size()
  claim terminates
  claim never panics except ["deep recursion"]
  claim result.start <= selection.start and selection.end <= result.end <= @size()
  claim separates_no_pair(@kinds(), result.start, result.end)
  claim every start in 0..=selection.start {
    every end in selection.end..=@size() {
      if separates_no_pair(@kinds(), start, end) { start <= result.start and result.end <= end }
    }
  }

  Span { start, end } = selection
  lowest = @buffer.lowest(start, end)

  // The selected brackets that have partners outside it are those that lead down to its lowest gap.
  // Pairs nest, so reaching the farthest partner on a side takes in the others, and separates no
  // new pair.
  grown = Span { start: @reach_back(start, lowest), end: @reach_forward(end, lowest) }

  // The result is enough, and each end that moved had to.
  proof rules.nothing_crosses(@kinds(), grown.start, grown.end)
  proof if grown.start < start { rules.opener_is_needed(@kinds(), grown.start, start, end) }
  proof if grown.end > end { rules.closer_is_needed(@kinds(), grown.end - 1, start, end) }
  grown
}

// Takes one step of an editor's "expand selection". That's the first of these that's larger than
// the selection: `grow`, the inside of the pair around it, that whole pair, and the whole sequence.
// Returns none if everything is already selected.
pub fn Sequence.expand(self, selection: Span) -> Span? {
  require selection.end <= @size()
  claim terminates
  claim never panics except ["deep recursion"]
  claim result
    == if @grow(selection) != selection {
      @grow(selection)
    } else if @enclosing(selection.start) is some(pair) {
      if pair.inside() == selection { pair.outside() } else { pair.inside() }
    } else if selection != @whole() {
      @whole()
    } else {
      none
    }

  // No step drops a selected token, cuts a pair or gets stuck.
  claim (result is none) == (selection == @whole())
  claim if result is some(next) {
    next.start <= selection.start
      and selection.end <= next.end <= @size()
      and next != selection
      and separates_no_pair(@kinds(), next.start, next.end)
  }

  Span { start, end } = selection
  height = @buffer.height(start)
  around = if @buffer.is_cursor(start) { @enclosing(start) } else { @pair_around(start, height) }

  // A selection that's in a pair, and ends as deep as it starts, has nothing to grow over.
  is_whole = around is some(pair) and end <= pair.closer and @buffer.height(end) == height
  proof if is_whole { rules.nothing_crosses(@kinds(), start, end) }
  if not is_whole {
    grown = @grow(selection)
    if grown != selection { return grown }
  }

  if around is some(pair) {
    proof rules.pair_is_whole(@kinds(), pair.opener, pair.closer)
    return if pair.inside() == selection { pair.outside() } else { pair.inside() }
  }

  if selection == @whole() { none } else { @whole() }
}

// Returns the item that a token belongs to. For a matched bracket that's its whole pair, and any
// other token is an item by itself.
pub fn Sequence.item(self, at: Int) -> Span {
  require 0 <= at < @size()
  claim terminates
  claim never panics except ["deep recursion"]
  claim result.start <= at < result.end <= @size()
  claim if has_partner_in(@kinds(), at, 0, @size()) {
    is_pair(@kinds(), result.start, result.end - 1) and (at == result.start or at == result.end - 1)
  } else {
    result.end == result.start + 1
  }

  other = @partner(at) else at
  Span { start: min(at, other), end: max(at, other) + 1 }
}

// Returns the item after a token's own, or none at the end of the enclosing pair or the sequence.
pub fn Sequence.next_sibling(self, at: Int) -> Span? {
  require 0 <= at < @size()
  claim terminates
  claim never panics except ["deep recursion"]
  spec own = @item(at)
  claim (result is none) == (own.end == @size() or is_paired_closer(@kinds(), own.end))
  claim if result is some(next) {
    next.start == own.end and is_item(@kinds(), next.start, next.end)
  }

  // A step never enters or leaves a pair.
  claim if result is some(next) { separates_no_pair(@kinds(), own.start, next.end) }

  gap = @item(at).end
  if gap == @size() { return none }
  next = @item(gap)

  // An item that starts earlier is the pair that ends here.
  proof if next.start == gap { rules.items_are_whole(@kinds(), own.start, gap, next.end) }
  if next.start == gap { next } else { none }
}

// Returns the item before a token's own, or none at the start of the enclosing pair or the
// sequence.
pub fn Sequence.previous_sibling(self, at: Int) -> Span? {
  require 0 <= at < @size()
  claim terminates
  claim never panics except ["deep recursion"]
  spec own = @item(at)
  claim (result is none) == (own.start == 0 or is_paired_opener(@kinds(), own.start - 1))
  claim if result is some(previous) {
    previous.end == own.start and is_item(@kinds(), previous.start, previous.end)
  }

  claim if result is some(previous) { separates_no_pair(@kinds(), previous.start, own.end) }

  gap = @item(at).start
  if gap == 0 { return none }
  previous = @item(gap - 1)

  // An item that ends later is the pair that starts here.
  proof if previous.end == gap {
    rules.items_are_whole(@kinds(), previous.start, gap, own.end)
  }

  if previous.end == gap { previous } else { none }
}

// Returns the nearest gap up to `end` that's at a height, or that's lowest if none goes so low.
// Release trick: inline helper.
inline fn Sequence.reach_back(self, end: Size, height: Height) -> Size {
  spec target = max(@level_of(height), least_level(@kinds(), 0, end))
  proved require end <= @buffer.size, @level_of(height) <= level(@kinds(), end)
  claim is_last_at(@kinds(), 0, end, target, result)

  if @buffer.height(end) == height { return end }
  if @opener_before(end, height) is some(opener) { return opener }
  lowest = @buffer.lowest(0, end)
  if @buffer.height(end) == lowest { return end }
  @opener_before(end, lowest) else never
}

// The mirror image of `reach_back`.
// Release trick: inline helper.
inline fn Sequence.reach_forward(self, start: Size, height: Height) -> Size {
  spec target = max(@level_of(height), least_level(@kinds(), start, @size()))
  proved require start <= @buffer.size, @level_of(height) <= level(@kinds(), start)
  claim is_first_at(@kinds(), start, @size(), target, result)

  if @buffer.height(start) == height { return start }
  if @closer_after(start, height) is some(closer) { return closer + 1 }
  lowest = @buffer.lowest(start, @size())
  if @buffer.height(start) == lowest { return start }
  1 + (@closer_after(start, lowest) else never)
}
