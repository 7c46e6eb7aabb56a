// What a branch records about its children, side by side, so that vector instructions can choose a
// child without visiting any. A child's place in the branch is its *slot*.

part lemmas/index

import ./summary { Summarized, Summary, max_size }

pub const capacity = 32

const row_size = 8
const rows = capacity / row_size

type Slot = Int where 0 <= it < capacity

// The summaries of a branch's children. Only proofs read them.
pub type Parts = ProofOnly<List<Summary>>

// The slots after the last child act as empty children, this far after the last gap and this far
// above it. So no search chooses one, and an update needn't treat them specially.
pub const far = 1 << 62

// A child's *start* is the number of tokens before it. Its *floor* is the height of its lowest gap,
// above the branch's lowest. So a gap's height is the sum of the floors on the way to its leaf, and
// its height in that leaf.
pub type Index {
  pub readonly starts: [Int; capacity],
  pub readonly floors: [Int; capacity],
  pub readonly summary: Summary,
}

internal inline fn Index.of(children: [any Summarized], parts: Parts) -> Index {
  require 0 < children.size <= capacity
  proved require are_possible(parts), parts.sum(part => part.size) <= max_size
  proved require parts == children.map(child => child.spec_summary())
  claim result.describes(parts)

  count = children.size
  var starts = [0; capacity], floors = [0; capacity], summary = Summary {}
  for slot in 0..count {
    invariant summary.is_possible() and summary.size == parts[..slot].sum(part => part.size)
    invariant are_chained(starts, floors, parts[..slot], 0, summary)
    invariant every done in 0..slot { summary.lowest <= floors[done] <= summary.size }
    invariant if slot == 0 {
      summary.lowest == 0
    } else {
      any done in 0..slot { floors[done] == summary.lowest }
    }

    child = children[slot].summary()
    starts[slot] = summary.size
    floors[slot] = summary.net + child.lowest
    summary = summary.then(child)
  }

  spec (first_starts, first_floors) = (starts, floors)
  for slot in count..capacity {
    invariant every done in 0..count {
      starts[done] == first_starts[done] and floors[done] == first_floors[done]
    }

    invariant every done in count..slot {
      starts[done] == far + summary.size and floors[done] == far + summary.net
    }

    (starts[slot], floors[slot]) = (far + summary.size, far + summary.net)
  }

  spec levels = floors
  for slot in 0..capacity {
    invariant every other in 0..capacity {
      floors[other] == levels[other] - if other < slot { summary.lowest } else { 0 }
    }

    floors[slot] -= summary.lowest
  }

  Index { starts, floors, summary }
}

// Records that one child's summary has changed.
internal inline fn Index.update(
  edit self,
  slot: Int,
  before: Summary,
  after: Summary,
  parts: Parts,
) {
  proved require @describes(parts), parts.get(slot) == before, after.is_possible()
  proved require @summary.size - before.size + after.size <= max_size
  claim @describes(parts.with_item_at(slot, after))
  claim @summary.size == old @summary.size - before.size + after.size

  spec was = self
  proof @is_bounded(parts)
  added = after.size - before.size
  net = after.net - before.net
  sunk = after.lowest - before.lowest
  for other in 0..capacity {
    invariant every each in 0..capacity {
      @starts[each] == was.starts[each] + if slot < each < other { added } else { 0 }
    }

    @starts[other] += if other > slot { added } else { 0 }
  }

  var lowest = 0
  if (net | sunk) != 0 {
    for other in 0..capacity {
      @floors[other] += if other > slot { net } else if other == slot { sunk } else { 0 }
    }

    lowest = @lowest(0, capacity - 1)
    if lowest != 0 {
      for other in 0..capacity { @floors[other] -= lowest }
    }
  }

  prove every each in 0..capacity {
    @floors[each] == was.floors[each] + shift(each, slot, before, after) - lowest
  }

  prove every each in 0..parts.size { @floors[each] >= 0 }
  prove any each in 0..parts.size { @floors[each] == 0 }

  @summary = Summary {
    size: @summary.size + added,
    net: @summary.net + net,
    lowest: @summary.lowest + lowest,
  }
}

// Records that one child has become two. There has to be a slot to spare.
internal fn Index.divide(
  edit self,
  slot: Int,
  before: Summary,
  left: Summary,
  right: Summary,
  parts: Parts,
) {
  proved require @describes(parts), parts.get(slot) == before, parts.size < capacity
  proved require left.is_possible(), right.is_possible()
  proved require @summary.size - before.size + left.size + right.size <= max_size
  claim @describes(parts[..slot] + [left, right] + parts[slot + 1..])

  proof @is_bounded(parts)
  both = left.then(right)
  @update(slot, before, both, parts)
  spec whole = self
  proof @is_bounded(parts.with_item_at(slot, both))
  height = @floors[slot] - both.lowest
  @starts.copy_items(slot, slot + 1, capacity - 1 - slot)
  @floors.copy_items(slot, slot + 1, capacity - 1 - slot)
  @starts[slot + 1] += left.size
  @floors[slot] = height + left.lowest
  @floors[slot + 1] = height + left.net + right.lowest
  proof @is_division(whole, parts.with_item_at(slot, both), slot, left, right)
}

// Finds the child that has the token after a gap. The last gap belongs to the last child.
// Release trick: claim if.
internal inline fn Index.slot_at(self, gap: Int) -> Int {
  claim if @is_sorted() and @starts[0] <= gap {
    0 <= result < capacity
      and @starts[result] <= gap
      and (result == capacity - 1 or gap < @starts[result + 1])
  }

  later = slots_where(slot => @starts[slot] > gap)
  capacity - 1 - later.count_ones()
}

// Finds the first child after a slot that reaches down to a height.
internal inline fn Index.first_reaching(self, after: Int, height: Int) -> Int? {
  proved require 0 <= after < capacity
  claim if result is some(slot) { after < slot < capacity and @floors[slot] <= height }
  claim every slot in after + 1..(result else capacity) { @floors[slot] > height }

  above = slots_where(slot => @floors[slot] > height)
  later = u64(~above) >> (after + 1)
  if later == 0 { none } else { after + 1 + later.trailing_zeros() }
}

internal inline fn Index.last_reaching(self, before: Int, height: Int) -> Int? {
  proved require 0 <= before < capacity
  claim if result is some(slot) { 0 <= slot < before and @floors[slot] <= height }
  claim every slot in (result else -1) + 1..before { @floors[slot] > height }

  above = slots_where(slot => @floors[slot] > height)
  earlier = u64(~above) & ((u64(1) << before) - 1)
  proof last_zero_before(above, before, earlier)
  if earlier == 0 { none } else { earlier.bit_width() - 1 }
}

// The least floor of the children from `first` to `last`, or a huge number if there are none.
pub inline fn Index.lowest(self, first: Int, last: Int) -> Int {
  claim result <= far
  claim every slot in max(first, 0)..min(last + 1, capacity) { result <= @floors[slot] }
  claim result == far
    or any slot in max(first, 0)..min(last + 1, capacity) { result == @floors[slot] }

  var lows = [far; row_size]
  for row in 0..rows {
    for lane in 0..row_size {
      slot = row * row_size + lane
      lows[lane] =
        min(lows[lane], if (first <= slot) & (slot <= last) { @floors[slot] } else { far })
    }
  }

  var lowest = far
  for lane in 0..row_size { lowest = min(lowest, lows[lane]) }

  lowest
}

// Has a bit for each slot.
inline fn slots_where(holds: fn(Slot) -> Bool) -> u32 {
  claim every slot in 0..capacity { has_bit(result, slot) == holds(slot) }

  var slots: u32 = 0
  for row in 0..rows {
    var bits: u8 = 0
    for lane in 0..row_size {
      bits |= if holds(row * row_size + lane) { u8(1) << lane } else { 0 }
    }

    slots |= u32(bits) << (row * row_size)
  }

  slots
}

// This is the index of children that have these summaries.
pub spec fn Index.describes(self, parts: [Summary]) -> Bool {
  0 < parts.size <= capacity
    and are_possible(parts)
    and @summary.size <= max_size
    and are_chained(@starts, @floors, parts, -@summary.lowest, @summary)
    and (every slot in 0..parts.size { @floors[slot] >= 0 })
    and (any slot in 0..parts.size { @floors[slot] == 0 })
    and every slot in parts.size..capacity {
      @starts[slot] == far + @summary.size and @floors[slot] == far + @summary.net - @summary.lowest
    }
}

// Each child begins where the one before it ends, and at that height. The first begins at `origin`.
spec fn are_chained(
  starts: [Int; capacity],
  floors: [Int; capacity],
  parts: [Summary],
  origin: Int,
  whole: Summary,
) -> Bool {
  last = parts.size - 1
  if last < 0 { return whole.size == 0 and whole.net == 0 }
  last < capacity
    and starts[0] == 0
    and floors[0] - parts[0].lowest == origin
    and (every slot in 0..last {
      starts[slot + 1] == starts[slot] + parts[slot].size
        and floors[slot + 1] - parts[slot + 1].lowest
          == floors[slot] - parts[slot].lowest + parts[slot].net
    })
    and whole.size == starts[last] + parts[last].size
    and origin + whole.net == floors[last] - parts[last].lowest + parts[last].net
}

pub spec fn are_possible(parts: [Summary]) -> Bool {
  every part in parts { part.is_possible() }
}

pub spec fn Index.is_sorted(self) -> Bool {
  every slot in 0..capacity - 1 { @starts[slot] <= @starts[slot + 1] }
}
