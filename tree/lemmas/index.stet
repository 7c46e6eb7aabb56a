// Why an index's numbers are in range, and what its masks say.

part of index

pub proof fn Index.is_bounded(self, parts: [Summary]) {
  require @describes(parts)
  claim @is_sorted() and -@summary.size <= @summary.lowest <= 0
  claim -@summary.size <= @summary.net <= @summary.size and @summary.lowest <= @summary.net
  claim every slot in 0..parts.size {
    0 <= @starts[slot] <= @summary.size - parts[slot].size and @floors[slot] <= 2 * @summary.size
  }

  prove every slot in 0..parts.size {
    0 <= @starts[slot] <= @summary.size - parts[slot].size
      and -@starts[slot] <= @floors[slot] - parts[slot].lowest + @summary.lowest <= @starts[slot]
  } by {
    @children_are_near(parts, 0, slot)
    @children_are_near(parts, slot, parts.size - 1)
  }
}

proof fn Index.children_are_near(self, parts: [Summary], first: Int, last: Int) {
  require @describes(parts), 0 <= first <= last < parts.size

  spec distance = @starts[last] - @starts[first]
  spec rise = @floors[last] - parts[last].lowest - (@floors[first] - parts[first].lowest)
  claim -distance <= rise <= distance and (first == last or parts[first].size <= distance)

  decreases last - first

  if first < last { @children_are_near(parts, first, last - 1) }
}

// How much a child's floor moves when the child at `slot` changes.
spec fn shift(other: Int, slot: Int, before: Summary, after: Summary) -> Int {
  if other > slot {
    after.net - before.net
  } else if other == slot {
    after.lowest - before.lowest
  } else {
    0
  }
}

proof fn Index.is_division(
  self,
  whole: Index,
  parts: [Summary],
  slot: Int,
  left: Summary,
  right: Summary,
) {
  require whole.describes(parts), 0 <= slot < parts.size < capacity, @summary == whole.summary
  require left.is_possible(), right.is_possible()
  require parts[slot].size == left.size + right.size, parts[slot].net == left.net + right.net
  require parts[slot].lowest == min(left.lowest, left.net + right.lowest)
  require every other in 0..slot {
    @starts[other] == whole.starts[other] and @floors[other] == whole.floors[other]
  }

  require every other in slot + 2..capacity {
    @starts[other] == whole.starts[other - 1] and @floors[other] == whole.floors[other - 1]
  }

  require @starts[slot] == whole.starts[slot], @starts[slot + 1] == whole.starts[slot] + left.size
  require @floors[slot] == whole.floors[slot] - parts[slot].lowest + left.lowest
  require @floors[slot + 1] == whole.floors[slot] - parts[slot].lowest + left.net + right.lowest
  claim @describes(parts[..slot] + [left, right] + parts[slot + 1..])

  prove every other in slot + 1..parts.size { @floors[other + 1] == whole.floors[other] }
  prove any other in 0..=parts.size { @floors[other] == 0 }
}

// The least floor in one lane of the first `count` rows, among the slots from `first` to `last`.
spec fn Index.lane_low(self, first: Int, last: Int, lane: Int, count: Int) -> Int {
  require 0 <= lane < row_size, count <= rows
  claim result <= far
  claim result == far
    or any slot in max(first, 0)..min(last + 1, capacity) { result == @floors[slot] }
  claim every slot in max(first, 0)..min(last + 1, count * row_size) {
    if slot % row_size == lane { result <= @floors[slot] }
  }

  if count <= 0 { return far }
  slot = (count - 1) * row_size + lane
  min(
    @lane_low(first, last, lane, count - 1),
    if first <= slot <= last { @floors[slot] } else { far },
  )
}

proof fn ones_at_top(bits: u32) {
  require every k in 0..31 {
    if has_bit(bits, k) { has_bit(bits, k + 1) }
  }

  claim every k in 0..32 { has_bit(bits, k) == (k >= 32 - bits.count_ones()) } by bits
  claim bits.count_ones() <= 32
}

proof fn first_zero_after(bits: u32, after: Int, later: u64) {
  require 0 <= after < 32, later == u64(~bits) >> (after + 1)

  spec first = if later == 0 { 32 } else { after + 1 + later.trailing_zeros() }
  claim later == 0 or (first < 32 and not has_bit(bits, first)) by bits
  claim every k in 0..32 {
    if after < k < first { has_bit(bits, k) }
  } by bits
}

proof fn last_zero_before(bits: u32, before: Int, earlier: u64) {
  require 0 <= before < 32, earlier == u64(~bits) & ((u64(1) << before) - 1)

  spec last = earlier.bit_width() - 1
  claim earlier == 0 or (last < before and not has_bit(bits, last)) by bits
  claim every k in 0..32 {
    if last < k < before { has_bit(bits, k) }
  } by bits
}
