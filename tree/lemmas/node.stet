// How a branch's tokens are made up of its children's.

part of node

pub proof fn child_lies_at<T: Owned>(nodes: [Node<T>], index: Int) {
  require 0 <= index < nodes.size
  claim offset_of(nodes, index + 1) == offset_of(nodes, index) + nodes[index].size()
  claim identical(
    tokens_of(nodes),
    tokens_of(nodes[..index]) + nodes[index].tokens() + tokens_of(nodes[index + 1..]),
  )
  claim lies_at(
    tokens_of(nodes).map(token => token.kind),
    nodes[index].kinds(),
    offset_of(nodes, index),
  )
}

// Replacing some nodes with others that have the same tokens changes no token.
proof fn regrouped<T: Owned>(
  before: [Node<T>],
  after: [Node<T>],
  start: Int,
  end: Int,
  others: [Node<T>],
) {
  require 0 <= start <= end <= before.size
  require identical(after, before[..start] + others + before[end..])
  require identical(tokens_of(others), tokens_of(before[start..end]))
  claim identical(tokens_of(after), tokens_of(before))
}
