// What a branch records about its children, side by side, so that vector instructions can choose a
// child without visiting any. A child's place in the branch is its *slot*.

import ./summary { Summary }

pub const capacity = 32

const row_size = 8
const rows = capacity / row_size

// The slots after the last child act as empty children, this far after the last gap and this far
// above it. So no search chooses one, and an update needn't treat them specially.
const far = 1 << 62

// A child's *start* is the number of tokens before it. Its *floor* is the height of its lowest gap,
// above the branch's lowest. So a gap's height is the sum of the floors on the way to its leaf, and
// its height in that leaf.
pub type Index {
  pub readonly starts: [Int; capacity],
  pub readonly floors: [Int; capacity],
  pub readonly summary: Summary,
}

pub fn Index.of(count: Int, summary_at: fn(Int) -> Summary) -> Index {
  require 0 < count <= capacity

  var starts = [0; capacity], floors = [0; capacity], summary = Summary {}
  for slot in 0..count {
    child = summary_at(slot)
    starts[slot] = summary.size
    floors[slot] = summary.net + child.lowest
    summary = summary.then(child)
  }

  for slot in count..capacity {
    (starts[slot], floors[slot]) = (far + summary.size, far + summary.net)
  }

  for slot in 0..capacity { floors[slot] -= summary.lowest }
  Index { starts, floors, summary }
}

// Records that one child's summary has changed.
pub inline fn Index.update(edit self, slot: Int, before: Summary, after: Summary) {
  added = after.size - before.size
  net = after.net - before.net
  sunk = after.lowest - before.lowest
  for other in 0..capacity {
    @starts[other] += if other > slot { added } else { 0 }
  }

  var lowest = 0
  if (net | sunk) != 0 {
    for other in 0..capacity {
      @floors[other] += if other > slot { net } else if other == slot { sunk } else { 0 }
    }

    lowest = @lowest(0, capacity - 1)
    if lowest != 0 {
      for other in 0..capacity { @floors[other] -= lowest }
    }
  }

  @summary = Summary {
    size: @summary.size + added,
    net: @summary.net + net,
    lowest: @summary.lowest + lowest,
  }
}

// Records that one child has become two. There has to be a slot to spare.
pub fn Index.divide(edit self, slot: Int, before: Summary, left: Summary, right: Summary) {
  both = left.then(right)
  @update(slot, before, both)
  height = @floors[slot] - both.lowest
  @starts.copy_items(slot, slot + 1, capacity - 1 - slot)
  @floors.copy_items(slot, slot + 1, capacity - 1 - slot)
  @starts[slot + 1] += left.size
  @floors[slot] = height + left.lowest
  @floors[slot + 1] = height + left.net + right.lowest
}

// Finds the child that has the token after a gap. The last gap belongs to the last child.
pub inline fn Index.slot_at(self, gap: Int) -> Int {
  capacity - 1 - slots_where(slot => @starts[slot] > gap).count_ones()
}

// Finds the first child after a slot that reaches down to a height.
pub inline fn Index.first_reaching(self, after: Int, height: Int) -> Int? {
  later = u64(~slots_where(slot => @floors[slot] > height)) >> (after + 1)
  if later == 0 { none } else { after + 1 + later.trailing_zeros() }
}

pub inline fn Index.last_reaching(self, before: Int, height: Int) -> Int? {
  earlier = u64(~slots_where(slot => @floors[slot] > height)) & ((u64(1) << before) - 1)
  if earlier == 0 { none } else { earlier.bit_width() - 1 }
}

// The least floor of the children from `first` to `last`, or a huge number if there are none.
pub inline fn Index.lowest(self, first: Int, last: Int) -> Int {
  var lows = [far; row_size]
  for row in 0..rows {
    for lane in 0..row_size {
      slot = row * row_size + lane
      lows[lane] =
        min(lows[lane], if (first <= slot) & (slot <= last) { @floors[slot] } else { far })
    }
  }

  var lowest = far
  for lane in 0..row_size { lowest = min(lowest, lows[lane]) }
  lowest
}

// Has a bit for each slot.
inline fn slots_where(holds: fn(Int) -> Bool) -> u32 {
  var slots: u32 = 0
  for row in 0..rows {
    var bits: u8 = 0
    for lane in 0..row_size {
      bits |= if holds(row * row_size + lane) { u8(1) << lane } else { 0 }
    }

    slots |= u32(bits) << (row * row_size)
  }

  slots
}
