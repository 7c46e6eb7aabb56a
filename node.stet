// A B-tree of tokens, in which every branch records each child's size and lowest height, and in a
// measured tree its extent too.
//
// All leaves are equally deep, and the root is always a branch. Every other node is between a
// quarter full and full, except for the leaf of a tree that has only one. An edit may leave a node
// outside those limits, and its parent then mends that on the way back up.
//
// A bare *height* is always a gap's. A node's *tree height* counts its branches down to a leaf.

part lemmas/node

import ./extent { Extent, breaks_in, max_width, tail_of, width_of }
import ./heights
import ./index { Index, Parts }
import ./leaf { Leaf, Token, kinds_of, leaves_of, spliced, tokens_in }
import ./measure { Measure, WithExtents }
import ./summary { Kind, Summarized, Summary, level, lies_at, max_size, never_below }

// `extents` has one for each child in a measured tree, and is otherwise empty.
pub type Branch<T: Owned, M: Measure<T>> {
  pub readonly index: Index,
  pub readonly extents: List<Extent>,
  pub readonly children: Children<T, M>,
}
  claim @children.are_balanced()
  claim if @children.fit() { @index.describes(@children.summaries()) }
  claim M.width(@children.tokens()) <= max_width
  claim if @children.fit() { @children.have_extents(@extents) }

pub type Children<T: Owned, M: Measure<T>> = leaves(List<Leaf<T>>) | branches(List<Branch<T, M>>)

// No tree is taller than this, as `Branch.is_short` shows.
pub const max_tree_height = 14

// The `limit` that each recursion down the tree takes, and counts down.
// Release trick: counted depth.
pub type TreeHeight = Int where 1 <= it <= max_tree_height

// What's put into a leaf.
type More<T: Owned> = one(Token<T>) | run(Leaf<T>)

pub fn Branch.empty() -> Branch<T, M> {
  claim result.is_root() and result.tokens().size == 0

  Branch.of(:leaves([Leaf.empty()]))
}

// Makes a whole tree, in linear time.
internal fn Branch.of_tokens(take tokens: List<Token<T>>) -> Branch<T, M> {
  proved require M.width(tokens) <= max_width
  claim result.is_root() and identical(result.tokens(), tokens)

  if tokens.is_empty() { return Branch.empty() }
  var leaves = leaves_of(tokens)
  merge_leaves(edit leaves)
  root_over(:leaves(leaves))
}

// Makes the shortest tree that has any number of nodes at its bottom.
fn root_over<T: Owned, M: Measure<T>>(take children: Children<T, M>) -> Branch<T, M> {
  proved require children.are_balanced(), children.can_top(), children.tokens().size <= max_size
  proved require M.width(children.tokens()) <= max_width
  claim result.is_root() and identical(result.tokens(), children.tokens())

  while children.count() > index.capacity {
    decreases children.spec_count()

    children = :branches(split(children))
  }

  root = Branch.of(children)
  proof root.is_short()
  root
}

fn Branch.of(take children: Children<T, M>) -> Branch<T, M> {
  proved require children.are_balanced(), children.fit(), children.tokens().size <= max_size
  proved require M.width(children.tokens()) <= max_width
  claim identical(result.children, children)

  Branch { index: children.index(), extents: children.extents(), children }
}

pub Branch<T, M> is Summarized {
  spec fn spec_summary(self) -> Summary { @index.summary }
  fn summary(self) -> Summary { @index.summary }
}

pub fn Branch.size(self) -> Size { @index.summary.size }

internal fn Branch.extent(self) -> Extent {
  proved require M.has_extents, @children.fit()
  claim result.measures(M.extents(@tokens()))

  proof measure.widths_agree<T, M>(@tokens())
  proof @extents_add_up(@children.spec_count())
  prove WithExtents.extents_of(@extents) == @extents
  measure.total<Extent, WithExtents>(@extents)
}

// Inserts one token into a whole tree.
internal fn insert<T: Owned, M: Measure<T>>(
  edit root: Branch<T, M>,
  gap: Int,
  take token: Token<T>,
) {
  proved require root.is_root(), 0 <= gap <= root.tokens().size < max_size
  proved require M.width(root.tokens()) + M.width([token]) <= max_width
  claim root.is_root() and identical(root.tokens(), spliced((old root).tokens(), gap, gap, [token]))

  root.insert(gap, :one(token), max_tree_height)
  grow_taller(edit root)
}

// Inserts one leaf's tokens into a whole tree.
internal fn insert_leaf<T: Owned, M: Measure<T>>(
  edit root: Branch<T, M>,
  gap: Int,
  take more: Leaf<T>,
) {
  proved require root.is_root(), 0 <= gap <= root.tokens().size <= max_size - more.tokens().size
  proved require M.width(root.tokens()) + M.width(more.tokens()) <= max_width
  claim root.is_root()
    and identical(root.tokens(), spliced((old root).tokens(), gap, gap, more.tokens()))

  root.insert(gap, :run(more), max_tree_height)
  grow_taller(edit root)
}

simd fn Branch.insert(edit self, gap: Int, take more: More<T>, limit: TreeHeight) {
  proved require @children.fit(), 0 <= gap <= @tokens().size <= max_size - more.tokens().size
  proved require M.width(@tokens()) + M.width(more.tokens()) <= max_width
  proved require @children.tree_height() <= limit
  claim identical(@tokens(), spliced((old self).tokens(), gap, gap, more.tokens()))
  claim @has_grown_from(old self)
  decreases limit

  spec added = more.tokens()
  parts: Parts = proof_only(@children.summaries())
  slot = @slot_at(gap)
  proof @children.child_has_extents(slot)
  proof measure.splice_has_width<T, M>(@tokens(), gap, gap, added)
  inside = gap - @index.starts[slot]
  match edit @children {
    :leaves(leaves) => {
      spec first = leaves
      before = leaves[slot].summary()
      if take more.put_in(edit leaves[slot], u8(inside)) is some(rest) {
        spec halves = [leaves[slot], rest]
        if leaves.size < index.capacity {
          @index.divide(slot, before, leaves[slot].summary(), rest.summary(), parts)
        }

        leaves.reserve_exact(1)
        leaves.insert(slot + 1, rest)
        proof leaves_replaced(first, leaves, slot, halves, inside, inside, added)
        remeasure(edit @extents, @children, slot, is_split: true)
      } else {
        @index.update(slot, before, leaves[slot].summary(), parts)
        proof leaves_replaced(first, leaves, slot, [leaves[slot]], inside, inside, added)
        remeasure(edit @extents, @children, slot)
      }
    }
    :branches(branches) => {
      spec first = branches
      before = branches[slot].summary()
      branches[slot].insert(inside, more, limit - 1)
      proof branch_replaced(first, branches, slot, inside, inside, added)
      if branches[slot].is_overfull() {
        split_if_overfull(edit branches, slot)
        reindex(edit @index, edit @extents, @children)
      } else {
        proof branches[slot].summary_is_true()
        @index.update(slot, before, branches[slot].summary(), parts)
        remeasure(edit @extents, @children, slot)
      }
    }
  }
}

// Returns a second leaf if that one overflowed.
inline fn More.put_in(take self, edit leaf: Leaf<T>, at: u8) -> Leaf<T>? {
  proved require at <= leaf.values.size
  claim leaf.has_inserted(old leaf, at, @tokens(), result)

  match take self {
    :one(token) => leaf.insert_one(at, token)
    :run(run) => leaf.insert(at, run)
  }
}

// Finds the child that has the token after a gap. The last gap belongs to the last child.
// Release trick: claim if.
internal inline fn Branch.slot_at(self, gap: Int) -> Int {
  claim if @has_gap(gap) {
    @has_child(result)
      and @index.starts[result] <= gap <= @start(result + 1)
      and (gap < @start(result + 1) or result == @children.spec_count() - 1)
  }

  proof if @has_gap(gap) { @summary_is_true() }
  slot = @index.slot_at(gap)
  proof if @has_gap(gap) { @child_is_indexed(slot) }
  slot
}

// Inserts any number of tokens into a whole tree.
internal fn insert_all<T: Owned, M: Measure<T>>(
  edit root: Branch<T, M>,
  gap: Int,
  take tokens: List<Token<T>>,
) {
  proved require root.is_root(), 0 <= gap <= root.tokens().size <= max_size - tokens.size
  proved require M.width(root.tokens()) + M.width(tokens) <= max_width
  claim root.is_root() and identical(root.tokens(), spliced((old root).tokens(), gap, gap, tokens))

  var more = leaves_of(tokens)
  if more.size == 1 { return insert_leaf(edit root, gap, more.remove(0)) }
  if more.is_empty() { return }
  root.insert_leaves(gap, more, max_tree_height)
  grow_taller(edit root)
}

fn Branch.insert_leaves(edit self, gap: Int, take more: List<Leaf<T>>, limit: TreeHeight) {
  proved require @children.fit(), 0 <= gap <= @tokens().size <= max_size - tokens_in(more).size
  proved require M.width(@tokens()) + M.width(tokens_in(more)) <= max_width
  proved require more.size > 0 and is_filled(more[0])
  proved require @children.tree_height() <= limit
  claim identical(@tokens(), spliced((old self).tokens(), gap, gap, tokens_in(more)))
  claim @has_grown_from(old self)
  decreases limit

  spec added = tokens_in(more)
  slot = @slot_at(gap)
  proof @children.child_has_extents(slot)
  proof measure.splice_has_width<T, M>(@tokens(), gap, gap, added)
  inside = gap - @index.starts[slot]
  match edit @children {
    :leaves(leaves) => {
      spec first = leaves
      rest = leaves[slot].split_off(u8(inside))
      spec pieces = [leaves[slot]] + more + [rest]
      after = leaves.split_off(slot + 1)
      leaves.reserve_exact(more.size + 1 + after.size)
      leaves.append(more)
      leaves.push(rest)
      leaves.append(after)
      proof leaves_replaced(first, leaves, slot, pieces, inside, inside, added)
      proof full_leaves_remain(first, leaves, slot, pieces)
      merge_leaves(edit leaves)
    }
    :branches(branches) => {
      spec first = branches
      branches[slot].insert_leaves(inside, more, limit - 1)
      proof branch_replaced(first, branches, slot, inside, inside, added)
      split_if_overfull(edit branches, slot)
    }
  }

  reindex(edit @index, edit @extents, @children)
}

fn grow_taller<T: Owned, M: Measure<T>>(edit root: Branch<T, M>) {
  proved require root.children.can_top(), root.tokens().size <= max_size
  claim root.is_root() and identical(root.tokens(), (old root).tokens())

  if root.is_overfull() { root = root_over(replace(edit root.children, :leaves([]))) }
  proof root.is_short()
}

// Removes a range from a whole tree, which gets shorter while its root has only one child.
internal fn remove<T: Owned, M: Measure<T>>(
  edit root: Branch<T, M>,
  start: Int,
  end: Int,
) -> List<Token<T>> {
  proved require root.is_root(), 0 <= start <= end <= root.tokens().size
  claim root.is_root() and identical(root.tokens(), spliced((old root).tokens(), start, end, []))
  claim identical(result, (old root).tokens()[start..end])

  var removed = List<Token<T>>()
  if start == end { return removed }
  removed.reserve_exact(end - start)
  root.remove(start, end, edit removed, max_tree_height)
  spec left = root.tokens()
  while edit root.children is :branches(branches) and branches.size == 1 {
    invariant root.children.fit() and identical(root.tokens(), left)
    decreases root.children.tree_height()

    root = branches.remove(0)
  }

  removed
}

simd fn Branch.remove(
  edit self,
  start: Int,
  end: Int,
  edit removed: List<Token<T>>,
  limit: TreeHeight,
) {
  proved require @children.fit(), 0 <= start < end <= @tokens().size
  proved require @children.tree_height() <= limit
  claim identical(@tokens(), spliced((old self).tokens(), start, end, []))
  claim identical(removed, old removed + (old self).tokens()[start..end])
  claim @children.fit() and @children.tree_height() == (old self).children.tree_height()
  decreases 2 * limit

  parts: Parts = proof_only(@children.summaries())
  first = @slot_at(start)
  last = @slot_at(end - 1)
  proof @summary_is_true()
  proof @children_are_in_order(first, last)
  proof measure.splice_has_width<T, M>(@tokens(), start, end, [])
  match edit @children {
    :leaves(leaves) => {
      before = leaves[first].summary()
      cut_leaves(edit leaves, @index.starts, first, last, start, end, edit removed)
      if first == last and not is_underfull(leaves[first]) {
        prove leaf_summaries(leaves) == parts.with_item_at(first, leaves[first].spec_summary())
        @index.update(first, before, leaves[first].summary(), parts)
        return remeasure(edit @extents, @children, first)
      }

      proof empty_leaves_dropped(leaves, first, last)
      drop_between(edit leaves, first, last)
      merge_leaves(edit leaves)
    }
    :branches(branches) => {
      before = branches[first].summary()
      cut_branches(edit branches, @index.starts, first, last, start, end, edit removed, limit - 1)
      if first == last and not branches[first].is_underfull() {
        proof branches[first].summary_is_true()
        prove branch_summaries(branches) == parts.with_item_at(first, branches[first].index.summary)
        @index.update(first, before, branches[first].summary(), parts)
        return remeasure(edit @extents, @children, first)
      }

      proof empty_branches_dropped(branches, first, last)
      drop_between(edit branches, first, last)
      merge_branches(edit branches, limit - 1)
    }
  }

  reindex(edit @index, edit @extents, @children)
}

// Removes a range from the leaves that it lies in, which are those from `first` to `last`.
inline fn cut_leaves<T: Owned>(
  edit leaves: List<Leaf<T>>,
  starts: [Int; index.capacity],
  first: Int,
  last: Int,
  start: Int,
  end: Int,
  edit removed: List<Token<T>>,
) {
  spec all = tokens_in(old leaves)
  proved require 0 <= first <= last < leaves.size <= index.capacity,
    tokens_in(leaves).size <= max_size
  proved require every slot in 0..leaves.size { starts[slot] == tokens_in(leaves[..slot]).size }

  proved require starts[first] <= start < tokens_in(leaves[..first + 1]).size
  proved require starts[last] < end <= tokens_in(leaves[..last + 1]).size,
    start < end <= tokens_in(leaves).size
  claim is_same_outside(leaves, old leaves, first, last + 1)
  claim identical(tokens_in(leaves), spliced(all, start, end, []))
  claim identical(removed, old removed + all[start..end])
  claim every slot in first + 1..last { leaves[slot].tokens().size == 0 }
  claim leaves[first].values.size <= (old leaves)[first].values.size

  spec was = leaves
  for slot in first..last + 1 {
    spec reached = tokens_in(was[..slot]).size

    invariant slot == first or start < reached
    invariant identical(tokens_in(leaves[..slot]), cut_from(all, start, end, reached))
    invariant identical(removed, old removed + all[start..max(start, min(end, reached))])
    invariant leaves[first].values.size <= was[first].values.size

    if slot < last { leaves[slot + 1].prefetch() }
    offset = starts[slot]
    proof leaf_lies_at(was, slot)
    proof if slot < last { leaves_are_in_order(was, slot + 1, last) }
    spec done = leaves[..slot]
    edit leaf = leaves[slot]
    leaf.remove(u8(max(start - offset, 0)), u8(min(end - offset, leaf.size())), edit removed)
    prove identical(leaves[..slot + 1], done + [leaves[slot]])
    proof cut_continues(all, start, end, offset, was[slot].tokens())
  }

  prove identical(leaves, leaves[..last + 1] + was[last + 1..])
  proof leaf_lies_at(was, last)
}

// The same for branches.
inline fn cut_branches<T: Owned, M: Measure<T>>(
  edit branches: List<Branch<T, M>>,
  starts: [Int; index.capacity],
  first: Int,
  last: Int,
  start: Int,
  end: Int,
  edit removed: List<Token<T>>,
  limit: TreeHeight,
) {
  spec all = tokens_under(old branches)
  proved require 0 <= first <= last < branches.size <= index.capacity,
    tokens_under(branches).size <= max_size
  proved require are_level(branches, tree_height_of(branches)),
    branches.size == 1 or are_filled(branches)
  proved require tree_height_of(branches) <= limit
  proved require every slot in 0..branches.size {
    starts[slot] == tokens_under(branches[..slot]).size
  }

  proved require starts[first] <= start < tokens_under(branches[..first + 1]).size
  proved require starts[last] < end <= tokens_under(branches[..last + 1]).size,
    start < end <= tokens_under(branches).size
  claim is_same_outside(branches, old branches, first, last + 1)
  claim are_level(branches, tree_height_of(old branches))
  claim identical(tokens_under(branches), spliced(all, start, end, []))
  claim identical(removed, old removed + all[start..end])
  claim every slot in first + 1..last { branches[slot].tokens().size == 0 }
  claim branches[first].tokens().size <= (old branches)[first].tokens().size
  decreases 2 * limit + 1

  spec was = branches
  for slot in first..last + 1 {
    spec reached = tokens_under(was[..slot]).size

    invariant slot == first or start < reached
    invariant identical(tokens_under(branches[..slot]), cut_from(all, start, end, reached))
    invariant identical(removed, old removed + all[start..max(start, min(end, reached))])

    offset = starts[slot]
    proof branch_lies_at(was, slot)
    proof if slot < last { branches_are_in_order(was, slot + 1, last) }
    proof was[slot].summary_is_true()
    proof if was.size > 1 { was[slot].is_large() }
    spec done = branches[..slot]
    edit branch = branches[slot]
    branch.remove(max(start - offset, 0), min(end - offset, branch.size()), edit removed, limit)
    prove identical(branches[..slot + 1], done + [branches[slot]])
    proof cut_continues(all, start, end, offset, was[slot].tokens())
  }

  prove identical(branches, branches[..last + 1] + was[last + 1..])
  proof branch_lies_at(was, last)
}

// This is several times as fast as `remove_range`, on items as large as a node.
inline fn drop_between<Node: Owned>(edit nodes: List<Node>, first: Int, last: Int) {
  proved require 0 <= first <= last < nodes.size

  if last <= first + 1 { return }
  after = nodes.split_off(last)
  nodes.truncate(first + 1)
  nodes.append(after)
  nodes.shrink_to_fit()
}

// Merges each underfull leaf with a neighbor. A leaf that has no neighbor stays underfull, but then
// so is its parent, and merging that parent gives it one.
fn merge_leaves<T: Owned>(edit leaves: List<Leaf<T>>) {
  proved require leaves.size > 0
  claim identical(tokens_in(leaves), tokens_in(old leaves))
  claim leaves.size == 1 or every leaf in leaves { is_filled(leaf) }
  claim max(1, full_leaves(old leaves)) <= leaves.size <= (old leaves).size

  var slot = 0
  while slot < leaves.size and leaves.size > 1 {
    invariant full_leaves(old leaves) <= full_leaves(leaves)
    invariant every done in 0..slot { is_filled(leaves[done]) }
    decreases (leaves.size - slot, leaves.size)

    if is_underfull(leaves[slot]) {
      spec was = leaves
      slot = min(slot, leaves.size - 2)
      next = leaves.remove(slot + 1)
      if take leaves[slot].insert(leaves[slot].size(), next) is some(rest) {
        leaves.insert(slot + 1, rest)
        proof leaves_regrouped(was, leaves, slot, [leaves[slot], leaves[slot + 1]])
        slot += 2
      } else {
        proof leaves_regrouped(was, leaves, slot, [leaves[slot]])
      }
    } else {
      slot += 1
    }
  }
}

fn merge_branches<T: Owned, M: Measure<T>>(edit branches: List<Branch<T, M>>, limit: TreeHeight) {
  spec tree_height = tree_height_of(old branches)
  proved require branches.size > 0,
    are_level(branches, tree_height),
    tokens_under(branches).size <= max_size
  proved require M.width(tokens_under(branches)) <= max_width
  proved require tree_height <= limit
  claim identical(tokens_under(branches), tokens_under(old branches))
  claim are_level(branches, tree_height) and (branches.size == 1 or are_filled(branches))
  claim 0 < branches.size <= (old branches).size
  decreases 2 * limit + 1

  var slot = 0
  while slot < branches.size and branches.size > 1 {
    invariant identical(tokens_under(branches), tokens_under(old branches))
    invariant are_level(branches, tree_height)
    invariant every done in 0..slot { branches[done].is_filled() }
    decreases (branches.size - slot, branches.size)

    if branches[slot].is_underfull() {
      spec was = branches
      slot = min(slot, branches.size - 2)
      proof pair_lies_at(was, slot)
      next = branches.remove(slot + 1)
      branches[slot].append(next, limit)
      proof branches_joined(was, branches, slot)
      count = branches.size
      split_if_overfull(edit branches, slot)
      if branches.size > count { slot += branches.size - count + 1 }
    } else {
      slot += 1
    }
  }
}

fn Branch.append(edit self, take next: Branch<T, M>, limit: TreeHeight) {
  proved require @children.fit(),
    next.children.fit(),
    @children.tree_height() == next.children.tree_height() <= limit
  proved require @tokens().size + next.tokens().size <= max_size
  proved require M.width(@tokens()) + M.width(next.tokens()) <= max_width
  claim identical(@tokens(), (old self).tokens() + next.tokens())
  claim @children.tree_height() == next.children.tree_height()
  claim 0 < @children.spec_count() <= 2 * index.capacity
  decreases 2 * limit

  match edit @children {
    :leaves(leaves) => {
      :leaves(more) = take next.children else never
      leaves.append(more)
      merge_leaves(edit leaves)
    }
    :branches(branches) => {
      :branches(more) = take next.children else never
      branches.append(more)
      merge_branches(edit branches, limit - 1)
    }
  }

  reindex(edit @index, edit @extents, @children)
}

fn split_if_overfull<T: Owned, M: Measure<T>>(edit branches: List<Branch<T, M>>, slot: Int) {
  spec was = old branches
  proved require 0 <= slot < branches.size, tokens_under(branches).size <= max_size
  proved require M.width(tokens_under(branches)) <= max_width
  claim identical(tokens_under(branches), tokens_under(was))
  claim if was[slot].children.spec_count() > index.capacity {
    end = slot + was[slot].children.spec_count().ceil_div(index.capacity)
    branches.size == was.size - 1 + end - slot
      and identical(branches, was[..slot] + branches[slot..end] + was[slot + 1..])
      and are_level(branches[slot..end], was[slot].children.tree_height())
      and are_filled(branches[slot..end])
  } else {
    identical(branches, was)
  }

  if not branches[slot].is_overfull() { return }
  proof branch_lies_at(branches, slot)
  pieces = split(replace(edit branches[slot].children, :leaves([])))
  spec added = pieces
  branches.reserve_exact(pieces.size - 1)
  branches.replace_range(slot, slot + 1, pieces)
  prove identical(branches, was[..slot] + added + was[slot + 1..])
}

// Shares children among as few branches as they fit in, with nearly as many in each.
fn split<T: Owned, M: Measure<T>>(take children: Children<T, M>) -> List<Branch<T, M>> {
  proved require children.are_balanced(),
    children.spec_count() > index.capacity,
    children.tokens().size <= max_size
  proved require M.width(children.tokens()) <= max_width
  claim identical(tokens_under(result), children.tokens())
  claim result.size == children.spec_count().ceil_div(index.capacity)
  claim are_level(result, children.tree_height()) and are_filled(result)

  spec was = children
  var pieces = List<Branch<T, M>>()

  // Cutting from the end moves each child once. The first piece is cut off too, so that it doesn't
  // keep the memory of a large paste.
  for piece in reverse 0..children.count().ceil_div(index.capacity) {
    invariant identical(children.tokens() + tokens_under(pieces.reversed()), was.tokens())

    // Each piece that's still to be cut will be at least half full.
    invariant 16 * piece <= children.spec_count() <= 32 * piece
    invariant children.are_balanced()
      and (piece == 0 or children.tree_height() == was.tree_height())

    proof shares_are_even(children.spec_count(), piece + 1)
    share = children.count() / (piece + 1)
    pieces.push(Branch.of(children.split_off(children.count() - share)))
  }

  pieces.reverse()
  pieces
}

// An index has no room for an overfull branch, but its parent is about to split that.
fn reindex<T: Owned, M: Measure<T>>(
  edit stale: Index,
  edit extents: List<Extent>,
  children: Children<T, M>,
) {
  proved require children.are_balanced(),
    children.spec_count() > 0,
    children.tokens().size <= max_size
  proved require M.width(children.tokens()) <= max_width
  claim if children.fit() { stale.describes(children.summaries()) }
  claim if children.fit() { children.have_extents(extents) }

  if children.count() > index.capacity { return }
  stale = children.index()
  extents = children.extents()
}

// Records that one child's tokens have changed, and whether it has become two children.
inline fn remeasure<T: Owned, M: Measure<T>>(
  edit extents: List<Extent>,
  children: Children<T, M>,
  slot: Int,
  is_split: Bool = false,
) {
  if M.has_extents {
    extents[slot] = children.extent_at(slot)
    if is_split { extents.insert(slot + 1, children.extent_at(slot + 1)) }
  }
}

fn Branch.is_overfull(self) -> Bool { @children.count() > index.capacity }

// A split leaves its pieces half full, so the next few removals don't have to merge them again.
fn Branch.is_underfull(self) -> Bool { @children.count() < index.capacity / 4 }

fn is_underfull<T: Owned>(leaf: Leaf<T>) -> Bool { leaf.size() <= heights.capacity / 4 }

fn Children.index(self) -> Index {
  proved require @are_balanced(), @fit(), @tokens().size <= max_size
  claim result.describes(@summaries())

  parts: Parts = proof_only(@summaries())
  proof @sizes_add_up(@spec_count())
  match self {
    :leaves(leaves) => Index.of(leaves, parts)
    :branches(branches) => Index.of(branches, parts)
  }
}

fn Children.extents(self) -> List<Extent> {
  proved require @are_balanced(), M.width(@tokens()) <= max_width
  claim @have_extents(result)

  if M.has_extents { List.filled_by(@count(), slot => @extent_at(slot)) } else { [] }
}

fn Children.extent_at(self, slot: Int) -> Extent {
  proved require M.has_extents, @are_balanced(), M.width(@tokens()) <= max_width
  proved require 0 <= slot < @spec_count()
  claim result.measures(M.extents(@tokens_at(slot)))

  proof @child_has_extents(slot)
  proof measure.widths_agree<T, M>(@tokens_at(slot))
  prove if self is :leaves(leaves) {
    M.extents_of(leaves[slot].values) == M.extents(@tokens_at(slot))
  }

  match self {
    :leaves(leaves) => measure.total<T, M>(leaves[slot].values)
    :branches(branches) => branches[slot].extent()
  }
}

fn Children.count(self) -> Size {
  claim result == @spec_count()

  match self {
    :leaves(leaves) => leaves.size
    :branches(branches) => branches.size
  }
}

fn Children.split_off(edit self, at: Int) -> Children<T, M> {
  proved require @are_balanced(), 0 <= at < @spec_count()
  claim @spec_count() == at and result.spec_count() == (old self).spec_count() - at
  claim identical(@tokens() + result.tokens(), (old self).tokens())
  claim @are_balanced() and result.are_balanced()
  claim result.tree_height() == (old self).tree_height()
    and (at == 0 or @tree_height() == result.tree_height())

  match edit self {
    :leaves(leaves) => :leaves(leaves.split_off(at))
    :branches(branches) => :branches(branches.split_off(at))
  }
}

pub spec fn Children.spec_count(self) -> Int {
  match self {
    :leaves(leaves) => leaves.size
    :branches(branches) => branches.size
  }
}

pub spec fn Children.fit(self) -> Bool { 0 < @spec_count() <= index.capacity }

// The children are equally tall, and none is overfull. Only one that's alone may be underfull.
pub spec fn Children.are_balanced(self) -> Bool {
  match self {
    :leaves(leaves) => leaves.size <= 1 or every leaf in leaves { is_filled(leaf) }
    :branches(branches) =>
      are_level(branches, tree_height_of(branches)) and (branches.size <= 1 or are_filled(branches))
  }
}

spec fn are_level<T: Owned, M: Measure<T>>(branches: [Branch<T, M>], tree_height: Int) -> Bool {
  every branch in branches {
    branch.children.fit() and branch.children.tree_height() == tree_height
  }
}

spec fn are_filled<T: Owned, M: Measure<T>>(branches: [Branch<T, M>]) -> Bool {
  every branch in branches { branch.is_filled() }
}

// Release trick: spec only. These two are the opposites of `is_underfull`.
spec fn Branch.is_filled(self) -> Bool { @children.spec_count() >= index.capacity / 4 }

spec fn is_filled<T: Owned>(leaf: Leaf<T>) -> Bool { leaf.values.size > heights.capacity / 4 }

// Counts the branches on the way from the children's parent to a leaf.
pub spec fn Children.tree_height(self) -> Int {
  claim result >= 1

  match self {
    :leaves(_) => 1
    :branches(branches) => 1
      + if branches.size == 0 { 1 } else { branches[0].children.tree_height() }
  }
}

spec fn tree_height_of<T: Owned, M: Measure<T>>(branches: [Branch<T, M>]) -> Int {
  if branches.size == 0 { 1 } else { branches[0].children.tree_height() }
}

// A root's only child can be a leaf, but not a branch.
spec fn Children.can_top(self) -> Bool {
  @spec_count() > if self is :leaves(_) { 0 } else { 1 }
}

pub spec fn Branch.is_root(self) -> Bool {
  @children.fit() and @children.can_top() and @children.tree_height() <= max_tree_height
}

// A search for this gap can start here.
pub spec fn Branch.has_gap(self, gap: Int) -> Bool {
  @children.fit() and 0 <= gap <= @tokens().size
}

spec fn Branch.has_grown_from(self, was: Branch<T, M>) -> Bool {
  @children.tree_height() == was.children.tree_height()
    and @children.spec_count() >= was.children.spec_count()
}

pub spec fn Children.summaries(self) -> [Summary] {
  match self {
    :leaves(leaves) => leaf_summaries(leaves)
    :branches(branches) => branch_summaries(branches)
  }
}

// These are the children's extents, if the tree keeps any.
pub spec fn Children.have_extents(self, extents: [Extent]) -> Bool {
  if not M.has_extents { return true }
  extents.size == @spec_count()
    and every slot in 0..extents.size { extents[slot].measures(M.extents(@tokens_at(slot))) }
}

pub spec fn leaf_summaries<T: Owned>(leaves: [Leaf<T>]) -> [Summary] {
  leaves.map(leaf => leaf.spec_summary())
}

spec fn branch_summaries<T: Owned, M: Measure<T>>(branches: [Branch<T, M>]) -> [Summary] {
  branches.map(branch => branch.index.summary)
}

pub spec fn Children.tokens(self) -> [Token<T>] {
  match self {
    :leaves(leaves) => tokens_in(leaves)
    :branches(branches) => branches.flat_map(branch => branch.children.tokens())
  }
}

spec fn tokens_under<T: Owned, M: Measure<T>>(branches: [Branch<T, M>]) -> [Token<T>] {
  branches.flat_map(branch => branch.children.tokens())
}

spec fn More.tokens(self) -> [Token<T>] {
  match self {
    :one(token) => [token]
    :run(run) => run.tokens()
  }
}

pub spec fn Branch.tokens(self) -> [Token<T>] { @children.tokens() }

pub spec fn Branch.kinds(self) -> [Kind] { kinds_of(@tokens()) }

// The level of the branch's lowest gap. A gap's height is its level above this.
pub spec fn Branch.bottom(self) -> Int { @index.summary.lowest }
