// Why an index's numbers are in range, and what its masks say.

part of index

pub proof fn Index.is_bounded(self, parts: [Summary]) {
  require @describes(parts)
  claim @is_sorted() and -@summary.size <= @summary.lowest <= 0
  claim -@summary.size <= @summary.net <= @summary.size and @summary.lowest <= @summary.net
  claim every slot in 0..parts.size {
    0 <= @starts[slot] <= @summary.size - parts[slot].size and @floors[slot] <= 2 * @summary.size
  }

  prove every slot in 0..parts.size {
    0 <= @starts[slot] <= @summary.size - parts[slot].size
      and -@starts[slot] <= @floors[slot] - parts[slot].lowest + @summary.lowest <= @starts[slot]
  }
}

// How much a child's floor moves when the child at `slot` changes.
spec fn shift(other: Int, slot: Int, before: Summary, after: Summary) -> Int {
  if other > slot {
    after.net - before.net
  } else if other == slot {
    after.lowest - before.lowest
  } else {
    0
  }
}

proof fn Index.is_division(
  self,
  whole: Index,
  parts: [Summary],
  slot: Int,
  left: Summary,
  right: Summary,
) {
  require whole.describes(parts), 0 <= slot < parts.size < capacity, @summary == whole.summary
  require left.is_possible(), right.is_possible()
  require parts[slot].size == left.size + right.size, parts[slot].net == left.net + right.net
  require parts[slot].lowest == min(left.lowest, left.net + right.lowest)
  require every other in 0..slot {
    @starts[other] == whole.starts[other] and @floors[other] == whole.floors[other]
  }

  require every other in slot + 2..capacity {
    @starts[other] == whole.starts[other - 1] and @floors[other] == whole.floors[other - 1]
  }

  require @starts[slot] == whole.starts[slot], @starts[slot + 1] == whole.starts[slot] + left.size
  require @floors[slot] == whole.floors[slot] - parts[slot].lowest + left.lowest
  require @floors[slot + 1] == whole.floors[slot] - parts[slot].lowest + left.net + right.lowest
  claim @describes(parts[..slot] + [left, right] + parts[slot + 1..])
}

proof fn last_zero_before(bits: u32, before: Int, earlier: u64) {
  require 0 <= before < 32, earlier == u64(~bits) & ((u64(1) << before) - 1)

  spec last = earlier.bit_width() - 1
  claim earlier == 0 or (last < before and not has_bit(bits, last)) by bits
  claim every k in 0..32 {
    if last < k < before { has_bit(bits, k) }
  } by bits
}
