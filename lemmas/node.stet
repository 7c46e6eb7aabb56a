// How a branch's tokens and levels are made up of its children's.

part of node

pub spec fn Children.tokens_at(self, slot: Int) -> [Token<T>] {
  require 0 <= slot < @spec_count()

  match self {
    :leaves(leaves) => leaves[slot].tokens()
    :branches(branches) => branches[slot].tokens()
  }
}

// Counts the tokens before a child.
pub spec fn Children.offset(self, slot: Int) -> Int {
  require 0 <= slot <= @spec_count()

  match self {
    :leaves(leaves) => tokens_in(leaves[..slot]).size
    :branches(branches) => tokens_under(branches[..slot]).size
  }
}

// Where the index says that a child starts, or that the last one ends.
pub spec fn Branch.start(self, slot: Int) -> Int {
  if 0 <= slot < min(@children.spec_count(), index.capacity) {
    @index.starts[slot]
  } else {
    @index.summary.size
  }
}

// The index is right about where a child's tokens are, and about its floor.
pub spec fn Branch.has_child(self, slot: Int) -> Bool {
  if not (0 <= slot < @children.spec_count() <= index.capacity) { return false }
  start = @index.starts[slot]
  tokens = @children.tokens_at(slot)
  child = @children.summaries()[slot]
  start == @children.offset(slot)
    and @start(slot + 1) == start + tokens.size
    and @start(slot + 1) == @children.offset(slot + 1)
    and start + tokens.size <= @tokens().size
    and identical(@tokens()[start..start + tokens.size], tokens)
    and child.size == tokens.size
    and @index.floors[slot] == level(@kinds(), start) + child.lowest - @index.summary.lowest
}

pub proof fn leaf_lies_at<T: Owned>(leaves: [Leaf<T>], slot: Int) {
  require 0 <= slot < leaves.size
  claim identical(tokens_in(leaves[..slot + 1]), tokens_in(leaves[..slot]) + leaves[slot].tokens())
  claim identical(
    tokens_in(leaves),
    tokens_in(leaves[..slot]) + leaves[slot].tokens() + tokens_in(leaves[slot + 1..]),
  )
}

proof fn branch_lies_at<T: Owned, M: Measure<T>>(branches: [Branch<T, M>], slot: Int) {
  require 0 <= slot < branches.size
  claim identical(
    tokens_under(branches[..slot + 1]),
    tokens_under(branches[..slot]) + branches[slot].tokens(),
  )
  claim identical(
    tokens_under(branches),
    tokens_under(branches[..slot]) + branches[slot].tokens() + tokens_under(branches[slot + 1..]),
  )
}

proof fn pair_lies_at<T: Owned, M: Measure<T>>(branches: [Branch<T, M>], slot: Int) {
  require 0 <= slot < branches.size - 1
  claim identical(
    tokens_under(branches),
    tokens_under(branches[..slot])
      + branches[slot].tokens()
      + branches[slot + 1].tokens()
      + tokens_under(branches[slot + 2..]),
  )
  claim M.width(branches[slot].tokens()) + M.width(branches[slot + 1].tokens())
    <= M.width(tokens_under(branches))

  // Without this, the search runs out for some types of value.
  measure.widths_add_up<T, M>(
    tokens_under(branches[..slot]),
    branches[slot].tokens(),
    branches[slot + 1].tokens(),
    tokens_under(branches[slot + 2..]),
  )
}

proof fn leaves_are_in_order<T: Owned>(leaves: [Leaf<T>], first: Int, last: Int) {
  require 0 <= first <= last <= leaves.size
  claim tokens_in(leaves[..first]).size <= tokens_in(leaves[..last]).size
}

proof fn branches_are_in_order<T: Owned, M: Measure<T>>(
  branches: [Branch<T, M>],
  first: Int,
  last: Int,
) {
  require 0 <= first <= last <= branches.size
  claim tokens_under(branches[..first]).size <= tokens_under(branches[..last]).size
}

// A child's summary is true of its own tokens, and of their place among its parent's.
pub proof fn Children.child_is_summarized(self, slot: Int) {
  require @are_balanced(), 0 <= slot < @spec_count()

  spec start = @offset(slot)
  spec tokens = @tokens_at(slot)
  claim @offset(slot + 1) == start + tokens.size <= @tokens().size
  claim identical(@tokens()[start..start + tokens.size], tokens)
  claim lies_at(kinds_of(@tokens()), kinds_of(tokens), start)
  claim @summaries()[slot].describes(kinds_of(tokens)) and @summaries()[slot].is_possible()
  claim @summaries()[slot].covers(kinds_of(@tokens()), start, start + tokens.size)

  decreases (@tree_height(), 0, 0)

  if self is :leaves(leaves) { leaf_lies_at(leaves, slot) }
  if self is :branches(branches) {
    branch_lies_at(branches, slot)
    branches[slot].summary_is_true()
  }

  summary.summary_of_part(
    kinds_of(@tokens()),
    kinds_of(tokens),
    start,
    0,
    tokens.size,
    @summaries()[slot],
  )
}

pub proof fn Branch.child_is_indexed(self, slot: Int) {
  require @children.fit(), 0 <= slot < @children.spec_count()
  claim @has_child(slot)
  decreases (@children.tree_height(), 1, slot)

  @children.child_is_summarized(slot)
  if slot > 0 {
    @child_is_indexed(slot - 1)
    @children.child_is_summarized(slot - 1)
  }
}

// The children from `first` up to `end` have no gap below the least of their floors.
pub proof fn Branch.floors_hold(self, first: Int, end: Int, floor: Int) {
  require @children.fit(), 0 <= first < end <= @children.spec_count()
  require every slot in first..end { @index.floors[slot] >= floor }
  claim never_below(@kinds(), @start(first), @start(end), floor + @index.summary.lowest)
  decreases (@children.tree_height(), 2, end)

  @child_is_indexed(end - 1)
  @children.child_is_summarized(end - 1)
  if first < end - 1 { @floors_hold(first, end - 1, floor) }
}

// Some gap of a child is at its floor.
pub proof fn Branch.floor_is_reached(self, slot: Int) {
  require @children.fit(), 0 <= slot < @children.spec_count()
  claim 0 <= @start(slot) <= @start(slot + 1) <= @tokens().size
  claim not never_below(
    @kinds(),
    @start(slot),
    @start(slot + 1),
    @index.floors[slot] + @index.summary.lowest + 1,
  )
  decreases (@children.tree_height(), 2, 0)

  @child_is_indexed(slot)
  @children.child_is_summarized(slot)
}

pub proof fn Branch.summary_is_true(self) {
  require @children.fit()
  claim @index.summary.describes(@kinds()) and @index.summary.is_possible()
  claim @index.summary.size == @tokens().size <= max_size
  decreases (@children.tree_height(), 3, 0)

  count = @children.spec_count()
  @child_is_indexed(count - 1)
  @children.child_is_summarized(count - 1)
  @floors_hold(0, count, 0)
  prove every slot in 0..count {
    not never_below(@kinds(), 0, @tokens().size, @index.floors[slot] + @index.summary.lowest + 1)
  } by {
    @floor_is_reached(slot)
  }

  summary.true_summary_is_possible(@index.summary, @kinds())
}

pub proof fn Branch.children_are_in_order(self, first: Int, last: Int) {
  require @children.fit(), 0 <= first < @children.spec_count(), 0 <= last < @children.spec_count()
  claim if last < first {
    @start(last) <= @start(last + 1) <= @start(first) <= @start(first + 1)
  }

  claim every slot in 0..@children.spec_count() { @index.starts[slot] == @children.offset(slot) }

  prove every slot in 0..@children.spec_count() {
    @index.starts[slot] == @children.offset(slot)
  } by {
    @child_is_indexed(slot)
  }
}

proof fn Children.sizes_add_up(self, count: Int) {
  require @are_balanced(), 0 <= count <= @spec_count()
  claim @summaries()[..count].sum(part => part.size) == @offset(count)
  claim every slot in 0..count { @summaries()[slot].is_possible() }
  decreases count

  if count > 0 {
    @sizes_add_up(count - 1)
    @child_is_summarized(count - 1)
  }
}

// Splicing one leaf's tokens splices them all, even if it becomes several leaves.
proof fn leaves_replaced<T: Owned>(
  before: [Leaf<T>],
  after: [Leaf<T>],
  slot: Int,
  pieces: [Leaf<T>],
  start: Int,
  end: Int,
  more: [Token<T>],
) {
  require 0 <= slot < before.size, 0 <= start <= end <= before[slot].tokens().size
  require identical(after, before[..slot] + pieces + before[slot + 1..])
  require identical(tokens_in(pieces), spliced(before[slot].tokens(), start, end, more))

  spec offset = tokens_in(before[..slot]).size
  claim offset + end <= tokens_in(before).size
    and identical(tokens_in(after), spliced(tokens_in(before), offset + start, offset + end, more))
  claim leaf_summaries(after)
    == leaf_summaries(before)[..slot] + leaf_summaries(pieces) + leaf_summaries(before)[slot + 1..]
}

proof fn branch_replaced<T: Owned, M: Measure<T>>(
  before: [Branch<T, M>],
  after: [Branch<T, M>],
  slot: Int,
  start: Int,
  end: Int,
  more: [Token<T>],
) {
  require 0 <= slot < before.size, 0 <= start <= end <= before[slot].tokens().size
  require is_same_outside(after, before, slot, slot + 1)
  require identical(after[slot].tokens(), spliced(before[slot].tokens(), start, end, more))

  spec offset = tokens_under(before[..slot]).size
  claim offset + end <= tokens_under(before).size
    and identical(
      tokens_under(after),
      spliced(tokens_under(before), offset + start, offset + end, more),
    )

  branch_lies_at(after, slot)
}

spec fn is_same_outside<Node: Owned>(nodes: [Node], was: [Node], start: Int, end: Int) -> Bool {
  0 <= start <= end <= nodes.size == was.size
    and identical(nodes[..start], was[..start])
    and identical(nodes[end..], was[end..])
}

// What's left of the first `count` tokens, when those from `start` up to `end` are removed.
spec fn cut_from<T: Owned>(tokens: [Token<T>], start: Int, end: Int, count: Int) -> [Token<T>] {
  require 0 <= start <= end, 0 <= count <= tokens.size

  tokens[..min(start, count)] + tokens[min(end, count)..count]
}

proof fn cut_continues<T: Owned>(
  all: [Token<T>],
  start: Int,
  end: Int,
  offset: Int,
  next: [Token<T>],
) {
  spec from = max(start - offset, 0)
  spec to = min(end - offset, next.size)

  require 0 <= start <= end <= all.size, 0 <= offset <= all.size - next.size, from <= to
  require identical(all[offset..offset + next.size], next)

  claim identical(
    cut_from(all, start, end, offset + next.size),
    cut_from(all, start, end, offset) + spliced(next, from, to, []),
  )
  claim identical(all[start..offset + to], all[start..offset + from] + next[from..to])
}

proof fn empty_leaves_dropped<T: Owned>(leaves: [Leaf<T>], first: Int, last: Int) {
  require 0 <= first <= last < leaves.size
  require every slot in first + 1..last { leaves[slot].tokens().size == 0 }
  claim identical(
    tokens_in(leaves[..first + 1] + leaves[max(last, first + 1)..]),
    tokens_in(leaves),
  )
  decreases last

  if last > first + 1 { empty_leaves_dropped(leaves, first, last - 1) }
}

proof fn empty_branches_dropped<T: Owned, M: Measure<T>>(
  branches: [Branch<T, M>],
  first: Int,
  last: Int,
) {
  require 0 <= first <= last < branches.size
  require every slot in first + 1..last { branches[slot].tokens().size == 0 }
  claim identical(
    tokens_under(branches[..first + 1] + branches[max(last, first + 1)..]),
    tokens_under(branches),
  )
  decreases last

  if last > first + 1 {
    empty_branches_dropped(branches, first, last - 1)
    prove identical(branches[last - 1..], [branches[last - 1]] + branches[last..])
  }
}

spec fn full_leaves<T: Owned>(leaves: [Leaf<T>]) -> Int {
  leaves.count(leaf => leaf.values.size > heights.capacity / 4)
}

proof fn full_leaves_remain<T: Owned>(
  before: [Leaf<T>],
  after: [Leaf<T>],
  slot: Int,
  pieces: [Leaf<T>],
) {
  require 0 <= slot < before.size, identical(after, before[..slot] + pieces + before[slot + 1..])
  require before.size == 1 or every leaf in before { is_filled(leaf) }
  require pieces.size > 1 and is_filled(pieces[1])
  claim full_leaves(after) >= before.size

  prove full_leaves(before[..slot]) == slot
  prove full_leaves(before[slot + 1..]) == before.size - slot - 1
}

// Two neighbors are replaced by leaves that have the same tokens.
proof fn leaves_regrouped<T: Owned>(
  before: [Leaf<T>],
  after: [Leaf<T>],
  slot: Int,
  pieces: [Leaf<T>],
) {
  require 0 <= slot < before.size - 1,
    identical(after, before[..slot] + pieces + before[slot + 2..])
  require identical(tokens_in(pieces), before[slot].tokens() + before[slot + 1].tokens())
  claim identical(tokens_in(after), tokens_in(before))
  claim full_leaves(after)
    == full_leaves(before) + full_leaves(pieces) - full_leaves([before[slot], before[slot + 1]])

  prove identical(before, before[..slot] + [before[slot], before[slot + 1]] + before[slot + 2..])
}

proof fn branches_joined<T: Owned, M: Measure<T>>(
  before: [Branch<T, M>],
  after: [Branch<T, M>],
  slot: Int,
) {
  require 0 <= slot < after.size, after.size == before.size - 1
  require identical(after, before[..slot] + [after[slot]] + before[slot + 2..])
  require identical(after[slot].tokens(), before[slot].tokens() + before[slot + 1].tokens())
  claim identical(tokens_under(after), tokens_under(before))
}

proof fn shares_are_even(count: Int, pieces: Int) {
  require pieces > 0, 16 * pieces <= count <= 32 * pieces
  claim 16 <= count / pieces <= 32
  claim 16 * (pieces - 1) <= count - count / pieces <= 32 * (pieces - 1)
}

// The fewest tokens that a branch can have, if it isn't underfull.
spec fn least_size(tree_height: Int) -> Int {
  claim result == 64 * 8.power(max(tree_height, 0)) and result >= 64
  claim if tree_height >= max_tree_height { result >= max_size }

  if tree_height <= 0 { 64 } else { 8 * least_size(tree_height - 1) }
}

proof fn Branch.is_large(self) {
  require @is_filled()
  claim @tokens().size >= least_size(@children.tree_height())
  decreases (@children.tree_height(), 1, 0)

  @children.are_large(8)
}

// Each level of a tree multiplies its tokens by at least eight.
pub proof fn Branch.is_short(self) {
  require @children.fit(), @children.can_top()

  spec tree_height = @children.tree_height()
  claim tree_height == 1 or 16 * 8.power(tree_height) <= @tokens().size
  claim tree_height <= max_tree_height

  @summary_is_true()
  if @children is :branches(branches) { @children.are_large(2) }
}

proof fn Children.are_large(self, count: Int) {
  require @are_balanced(), @spec_count() > 1, 0 <= count <= @spec_count()
  claim @offset(count) >= count * least_size(@tree_height() - 1)
  decreases (@tree_height(), 0, count)

  if count > 0 {
    @are_large(count - 1)
    if self is :branches(branches) { branches[count - 1].is_large() }
  }
}

// A child's extents are some of its parent's.
pub proof fn Children.child_has_extents(self, slot: Int) {
  require @are_balanced(), 0 <= slot < @spec_count()
  claim 0 <= @offset(slot) <= @offset(slot + 1) <= @tokens().size
  claim M.extents(@tokens_at(slot)) == M.extents(@tokens())[@offset(slot)..@offset(slot + 1)]
  claim M.width(@tokens_at(slot)) <= M.width(@tokens())

  @child_is_summarized(slot)
}

// The extents of a branch's first children add up to what their tokens' extents do.
pub proof fn Branch.extents_add_up(self, count: Int) {
  require M.has_extents, @children.fit(), 0 <= count <= @children.spec_count()

  spec end = @children.offset(count)
  spec own = M.extents(@tokens())[..end]
  claim 0 <= end <= @tokens().size
    and width_of(@extents[..count]) == width_of(own)
    and breaks_in(@extents[..count]) == breaks_in(own)
    and tail_of(@extents[..count]) == tail_of(own)

  decreases count

  if count > 0 {
    @extents_add_up(count - 1)
    @children.child_has_extents(count - 1)
    extent.continued(M.extents(@tokens()), @children.offset(count - 1), end)
  }
}
