// Searches that leap over each child whose floor shows that the answer isn't inside it. A search
// only enters the nodes that hold its start or its answer, so it takes logarithmic time.
//
// Heights here are above the lowest gap of the branch that's searched.

import ./heights
import ./index { Index }
import ./leaf { Leaf }
import ./node { Branch }

// A position in a leaf, with that leaf's neighbors and their parent's index. `floor` is the height
// of the parent's lowest gap.
pub data Place<T: Owned> { leaves: [Leaf<T>], index: read Index, floor: Int, slot: Int, at: u8 }

pub inline fn Place.leaf(self) -> read Leaf<T> { @leaves[@slot] }

inline fn Place.leaf_floor(self) -> Int { @floor + @index.floors[@slot] }

pub inline fn Place.height(self) -> Int { @leaf_floor() + @leaf().heights.at(@at) }

// Finds the leaf that has the token after a gap. The last gap belongs to the last leaf.
pub simd fn locate<T: Owned>(root: Branch<T>, gap: Size) -> Place<T> {
  descend(root, gap, (_, _, _) => {})
}

// Also finds the least heights from the first gap to that one, and from that one to the last.
pub simd fn survey<T: Owned>(root: Branch<T>, gap: Size) -> (Place<T>, Int, Int) {
  var before = Int.max_value(), after = Int.max_value()
  place = descend(root, gap, (passed, slot, floor) => {
    before = min(before, floor + passed.lowest(0, slot - 1))
    after = min(after, floor + passed.lowest(slot + 1, index.capacity - 1))
  })

  leaf = place.leaf()
  before = min(before, place.leaf_floor() + leaf.heights.lowest(0, place.at))
  after = min(after, place.leaf_floor() + leaf.heights.lowest(place.at, heights.capacity))
  (place, before, after)
}

// Calls `pass` with each index on the way down, the slot that's taken, and that branch's floor.
inline fn descend<T: Owned>(root: Branch<T>, gap: Size, pass: fn(Index, Int, Int)) -> Place<T> {
  var branch: read Branch<T> = root, at: Int = gap, floor = 0

  // allow(may-not-terminate): Each pass goes one level down the tree.
  loop {
    slot = branch.index.slot_at(at)
    pass(branch.index, slot, floor)
    at -= branch.index.starts[slot]
    match branch.children {
      :leaves(leaves) => return Place { leaves, index: branch.index, floor, slot, at: u8(at) }
      :branches(branches) => {
        floor += branch.index.floors[slot]
        branch = branches[slot]
      }
    }
  }
}

// Finds the first gap after `start` that's at a height, which is below `start`'s own.
pub simd fn first_at<T: Owned>(branch: Branch<T>, start: Int, height: Int) -> Int? {
  slot = branch.index.slot_at(start)
  if branch.index.floors[slot] <= height
      and first_in_child(branch, slot, start - branch.index.starts[slot], height) is some(gap) {
    return gap
  }

  first_in_child(branch, try branch.index.first_reaching(slot, height), 0, height)
}

inline fn first_in_child<T: Owned>(branch: Branch<T>, slot: Int, start: Int, height: Int) -> Int? {
  above_floor = height - branch.index.floors[slot]
  branch.index.starts[slot] + try match branch.children {
    :leaves(leaves) => leaves[slot].heights.first_at(u8(start), u8(above_floor))
    :branches(branches) => first_at(branches[slot], start, above_floor)
  }
}

// The mirror image of `first_at`.
pub simd fn last_at<T: Owned>(branch: Branch<T>, end: Int, height: Int) -> Int? {
  if end == 0 { return none }
  slot = branch.index.slot_at(end - 1)
  if branch.index.floors[slot] <= height and last_in_child(branch, slot, end, height) is some(gap) {
    return gap
  }

  earlier = try branch.index.last_reaching(slot, height)
  last_in_child(branch, earlier, branch.index.starts[earlier + 1], height)
}

inline fn last_in_child<T: Owned>(branch: Branch<T>, slot: Int, end: Int, height: Int) -> Int? {
  offset = branch.index.starts[slot]
  above_floor = height - branch.index.floors[slot]
  offset + try match branch.children {
    :leaves(leaves) => leaves[slot].heights.last_at(u8(end - offset), u8(above_floor))
    :branches(branches) => last_at(branches[slot], end - offset, above_floor)
  }
}

// The least height from gap `start` to gap `end`, including both.
pub simd fn lowest<T: Owned>(branch: Branch<T>, start: Int, end: Int) -> Int {
  first = branch.index.slot_at(start)
  last = branch.index.slot_at(end)
  if first == last { return lowest_in_child(branch, first, start, end) }

  // A child at either end only has to be entered if it goes lower than those that are covered.
  var least = branch.index.lowest(first + Int(start > 0), last - Int(end < branch.size()))
  if branch.index.floors[first] < least {
    least = min(least, lowest_in_child(branch, first, start, branch.index.starts[first + 1]))
  }

  if branch.index.floors[last] < least {
    least = min(least, lowest_in_child(branch, last, branch.index.starts[last], end))
  }

  least
}

inline fn lowest_in_child<T: Owned>(branch: Branch<T>, slot: Int, start: Int, end: Int) -> Int {
  offset = branch.index.starts[slot]
  branch.index.floors[slot] + match branch.children {
    :leaves(leaves) => Int(leaves[slot].heights.lowest(u8(start - offset), u8(end - offset)))
    :branches(branches) => lowest(branches[slot], start - offset, end - offset)
  }
}
