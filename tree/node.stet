// A B-tree of tokens, in which every branch records each child's size and lowest height.
//
// All leaves are equally deep, and the root is always a branch. Every other node is between a
// quarter full and full, except for the leaf of a tree that has only one. An edit may leave a node
// outside those limits, and its parent then mends that on the way back up.

import ./heights
import ./index { Index }
import ./leaf { Leaf, Token, leaves_of, spliced }
import ./summary { Kind, Summary }

pub type Branch<T: Owned> { pub readonly index: Index, pub readonly children: Children<T> }

pub type Children<T: Owned> = leaves(List<Leaf<T>>) | branches(List<Branch<T>>)

pub fn Branch.empty() -> Branch<T> { Branch.of(:leaves([Leaf.empty()])) }

// Makes a whole tree, in linear time.
pub fn Branch.of_tokens(take tokens: List<Token<T>>) -> Branch<T> {
  if tokens.is_empty() { return Branch.empty() }
  var leaves = leaves_of(tokens)
  merge_leaves(edit leaves)
  root_over(:leaves(leaves))
}

// Makes the shortest tree that has any number of nodes at its bottom.
fn root_over<T: Owned>(take children: Children<T>) -> Branch<T> {
  // allow(may-not-terminate): Each pass leaves fewer nodes.
  while children.count() > index.capacity { children = :branches(split(children)) }
  Branch.of(children)
}

fn Branch.of(take children: Children<T>) -> Branch<T> {
  Branch { index: children.index(), children }
}

pub fn Branch.summary(self) -> Summary { @index.summary }

pub fn Branch.size(self) -> Size { @index.summary.size }

// Inserts one token into a whole tree.
pub fn insert<T: Owned>(edit root: Branch<T>, gap: Int, take token: Token<T>) {
  require 0 <= gap <= root.size()

  root.insert(gap, token, (edit leaf, at, take one) => leaf.insert_one(at, one))
  grow_taller(edit root)
}

// Inserts one leaf's tokens into a whole tree.
pub fn insert_leaf<T: Owned>(edit root: Branch<T>, gap: Int, take more: Leaf<T>) {
  require 0 <= gap <= root.size()

  root.insert(gap, more, (edit leaf, at, take run) => leaf.insert(at, run))
  grow_taller(edit root)
}

// `put` inserts into a leaf, and returns a second leaf if that one overflowed.
simd fn Branch.insert<T: Owned, More: Owned>(
  edit self,
  gap: Int,
  take more: More,
  put: fn(edit Leaf<T>, u8, take More) -> Leaf<T>?,
) {
  slot = @index.slot_at(gap)
  inside = gap - @index.starts[slot]
  match edit @children {
    :leaves(leaves) => {
      before = leaves[slot].summary()
      if take put(edit leaves[slot], u8(inside), more) is some(rest) {
        if leaves.size < index.capacity {
          @index.divide(slot, before, leaves[slot].summary(), rest.summary())
        }

        leaves.reserve_exact(1)
        leaves.insert(slot + 1, rest)
      } else {
        @index.update(slot, before, leaves[slot].summary())
      }
    }
    :branches(branches) => {
      before = branches[slot].summary()
      branches[slot].insert(inside, more, put)
      if branches[slot].is_overfull() {
        split_if_overfull(edit branches, slot)
        @reindex()
      } else {
        @index.update(slot, before, branches[slot].summary())
      }
    }
  }
}

// Inserts any number of tokens into a whole tree.
pub fn insert_all<T: Owned>(edit root: Branch<T>, gap: Int, take tokens: List<Token<T>>) {
  require 0 <= gap <= root.size()

  var more = leaves_of(tokens)
  if more.size == 1 { return insert_leaf(edit root, gap, more.remove(0)) }
  if more.is_empty() { return }
  root.insert_leaves(gap, more)
  grow_taller(edit root)
}

fn Branch.insert_leaves(edit self, gap: Int, take more: List<Leaf<T>>) {
  slot = @index.slot_at(gap)
  inside = gap - @index.starts[slot]
  match edit @children {
    :leaves(leaves) => {
      rest = leaves[slot].split_off(u8(inside))
      after = leaves.split_off(slot + 1)
      leaves.reserve_exact(more.size + 1 + after.size)
      leaves.append(more)
      leaves.push(rest)
      leaves.append(after)
      merge_leaves(edit leaves)
    }
    :branches(branches) => {
      branches[slot].insert_leaves(inside, more)
      split_if_overfull(edit branches, slot)
    }
  }

  @reindex()
}

fn grow_taller<T: Owned>(edit root: Branch<T>) {
  if root.is_overfull() { root = root_over(replace(edit root.children, :leaves([]))) }
}

// Removes a range from a whole tree, which gets shorter while its root has only one child.
pub fn remove<T: Owned>(edit root: Branch<T>, start: Int, end: Int) -> List<Token<T>> {
  require 0 <= start <= end <= root.size()

  var removed = List<Token<T>>()
  if start == end { return removed }
  removed.reserve_exact(end - start)
  root.remove(start, end, edit removed)
  while edit root.children is :branches(branches) and branches.size == 1 {
    root = branches.remove(0)
  }

  removed
}

// allow(may-not-terminate): Each call goes one level down the tree.
simd fn Branch.remove(edit self, start: Int, end: Int, edit removed: List<Token<T>>) {
  first = @index.slot_at(start)
  last = @index.slot_at(end - 1)
  match edit @children {
    :leaves(leaves) => {
      before = leaves[first].summary()
      for slot in first..=last {
        if slot < last { leaves[slot + 1].prefetch() }
        offset = @index.starts[slot]
        edit leaf = leaves[slot]
        leaf.remove(u8(max(start - offset, 0)), u8(min(end - offset, leaf.size())), edit removed)
      }

      if first == last and not is_underfull(leaves[first]) {
        return @index.update(first, before, leaves[first].summary())
      }

      drop_between(edit leaves, first, last)
      merge_leaves(edit leaves)
    }
    :branches(branches) => {
      before = branches[first].summary()
      for slot in first..=last {
        offset = @index.starts[slot]
        edit branch = branches[slot]
        branch.remove(max(start - offset, 0), min(end - offset, branch.size()), edit removed)
      }

      if first == last and not branches[first].is_underfull() {
        return @index.update(first, before, branches[first].summary())
      }

      drop_between(edit branches, first, last)
      merge_branches(edit branches)
    }
  }

  @reindex()
}

// This is several times as fast as `remove_range`, on items as large as a node.
fn drop_between<Node: Owned>(edit nodes: List<Node>, first: Int, last: Int) {
  if last <= first + 1 { return }
  after = nodes.split_off(last)
  nodes.truncate(first + 1)
  nodes.append(after)
  nodes.shrink_to_fit()
}

// Merges each underfull leaf with a neighbor. A leaf that has no neighbor stays underfull, but then
// so is its parent, and merging that parent gives it one.
fn merge_leaves<T: Owned>(edit leaves: List<Leaf<T>>) {
  var slot = 0

  // allow(may-not-terminate): Each merge leaves fewer leaves, or fewer that are underfull.
  while slot < leaves.size and leaves.size > 1 {
    if is_underfull(leaves[slot]) {
      slot = min(slot, leaves.size - 2)
      next = leaves.remove(slot + 1)
      if take leaves[slot].insert(leaves[slot].size(), next) is some(rest) {
        leaves.insert(slot + 1, rest)
      }
    } else {
      slot += 1
    }
  }
}

// allow(may-not-terminate): Each merge leaves fewer underfull nodes, and recurses one level down.
fn merge_branches<T: Owned>(edit branches: List<Branch<T>>) {
  var slot = 0
  while slot < branches.size and branches.size > 1 {
    if branches[slot].is_underfull() {
      slot = min(slot, branches.size - 2)
      next = branches.remove(slot + 1)
      branches[slot].append(next)
      split_if_overfull(edit branches, slot)
    } else {
      slot += 1
    }
  }
}

fn Branch.append(edit self, take next: Branch<T>) {
  match edit @children {
    :leaves(leaves) => {
      :leaves(more) = take next.children else panic("neighbors are equally tall")
      leaves.append(more)
      merge_leaves(edit leaves)
    }
    :branches(branches) => {
      :branches(more) = take next.children else panic("neighbors are equally tall")
      branches.append(more)
      merge_branches(edit branches)
    }
  }

  @reindex()
}

fn split_if_overfull<T: Owned>(edit branches: List<Branch<T>>, slot: Int) {
  if not branches[slot].is_overfull() { return }
  pieces = split(replace(edit branches[slot].children, :leaves([])))
  branches.reserve_exact(pieces.size - 1)
  branches.replace_range(slot, slot + 1, pieces)
}

// Shares children among as few branches as they fit in, of nearly equal widths.
fn split<T: Owned>(take children: Children<T>) -> List<Branch<T>> {
  var pieces = List<Branch<T>>()

  // Cutting from the end moves each child once. The first piece is cut off too, so that it doesn't
  // keep the memory of a large paste.
  for piece in reverse 0..children.count().ceil_div(index.capacity) {
    width = children.count() / (piece + 1)
    pieces.push(Branch.of(children.split_off(children.count() - width)))
  }

  pieces.reverse()
  pieces
}

// An index has no room for an overfull branch, but its parent is about to split that.
fn Branch.reindex(edit self) {
  if not @is_overfull() { @index = @children.index() }
}

fn Branch.is_overfull(self) -> Bool { @children.count() > index.capacity }

// A split leaves its pieces half full, so the next few removals don't have to merge them again.
fn Branch.is_underfull(self) -> Bool { @children.count() < index.capacity / 4 }

fn is_underfull<T: Owned>(leaf: Leaf<T>) -> Bool { leaf.size() <= heights.capacity / 4 }

fn Children.index(self) -> Index {
  match self {
    :leaves(leaves) => Index.of(leaves.size, slot => leaves[slot].summary())
    :branches(branches) => Index.of(branches.size, slot => branches[slot].summary())
  }
}

fn Children.count(self) -> Size {
  match self {
    :leaves(leaves) => leaves.size
    :branches(branches) => branches.size
  }
}

fn Children.split_off(edit self, at: Int) -> Children<T> {
  match edit self {
    :leaves(leaves) => :leaves(leaves.split_off(at))
    :branches(branches) => :branches(branches.split_off(at))
  }
}

// Every index describes the tokens below it.
pub spec fn Branch.is_sound(self) -> Bool {
  0 < @children.count() <= index.capacity
    and match @children {
      :leaves(_) => true
      :branches(branches) => every branch in branches { branch.is_sound() }
    }
    and @index == @children.index()
}

pub spec fn Branch.tokens(self) -> [Token<T>] {
  match @children {
    :leaves(leaves) => leaves.flat_map(leaf => leaf.tokens())
    :branches(branches) => branches.flat_map(branch => branch.tokens())
  }
}

pub spec fn Branch.kinds(self) -> [Kind] { @tokens().map(token => token.kind) }
