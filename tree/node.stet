// A B-tree of tokens, in which every node has a summary of all the tokens below it.
//
// All leaves are equally deep, and every node but the root is between a quarter full and full. An
// edit may leave a node outside those limits, and its parent then mends that on the way back up.

part lemmas/node

import ./chunk { Chunk, Token, spliced }
import ./summary { Kind, Summary, lies_at, summary_of_part }

const leaf_capacity = 64
const branch_capacity = 16

pub type Node<T: Owned> { pub readonly summary: Summary, pub readonly contents: Contents<T> }
  claim @summary.describes(@contents.kinds())

pub type Contents<T: Owned> = leaf(Chunk<T>) | branch(List<Node<T>>)

pub fn Node.empty() -> Node<T> { Node.of(:leaf(Chunk.of([]))) }

fn Node.of(take contents: Contents<T>) -> Node<T> {
  Node { summary: contents.summarize(), contents }
}

pub fn Node.size(self) -> Size { @summary.size }

// Returns the leaf that has a token, and the token's position in that leaf.
pub fn Node.leaf_at(self, at: Int) -> (read Chunk<T>, Int) {
  require 0 <= at < @size()
  claim 0 <= result.1 < result.0.kinds.size
    and identical(result.0.tokens()[result.1], @tokens()[at])

  match @contents {
    :leaf(chunk) => (chunk, at)
    :branch(children) => {
      (index, offset) = locate(children, at)
      children[index].leaf_at(at - offset)
    }
  }
}

// Returns the child that has the token at a position, and the number of tokens before that child.
// The position after the last token belongs to the last child.
fn locate<T: Owned>(children: [Node<T>], at: Int) -> (Int, Int) {
  require not children.is_empty()
  proved require 0 <= at <= tokens_of(children).size
  claim 0 <= result.0 < children.size and result.1 == offset_of(children, result.0) <= at
  claim result.0 == children.size - 1 or at < offset_of(children, result.0 + 1)

  var index = 0, offset = 0
  while index < children.size - 1 and at >= offset + children[index].size() {
    offset += children[index].size()
    index += 1
  }

  (index, offset)
}

// Inserts any number of tokens into a whole tree, which gets taller if its root overflows.
pub fn insert<T: Owned>(edit root: Node<T>, at: Int, take more: Chunk<T>) {
  require 0 <= at <= root.size()
  claim identical(root.tokens(), spliced((old root).tokens(), at, at, (old more).tokens()))

  root.insert(at, more)
  while root.contents.is_overfull() {
    root = Node.of(:branch(split(replace(edit root, Node.empty()))))
  }
}

fn Node.insert(edit self, at: Int, take more: Chunk<T>) {
  proved require 0 <= at <= @size()
  claim identical(@tokens(), spliced((old self).tokens(), at, at, (old more).tokens()))

  match edit @contents {
    :leaf(chunk) => chunk.insert(at, more)
    :branch(children) => {
      (index, offset) = locate(children, at)
      proof child_lies_at(children, index)
      children[index].insert(at - offset, more)
      split_if_overfull(edit children, index)
    }
  }

  @summary = @contents.summarize()
}

// Removes a range from a whole tree, which gets shorter while its root has only one child.
pub fn remove<T: Owned>(edit root: Node<T>, start: Int, end: Int) -> List<Token<T>> {
  require 0 <= start <= end <= root.size()
  claim identical(root.tokens(), spliced((old root).tokens(), start, end, []))
  claim identical(result, (old root).tokens()[start..end])

  var removed = List<Token<T>>()
  root.remove(start, end, edit removed)
  while root.contents is :branch([_]) { root = only_child(replace(edit root, Node.empty())) }
  removed
}

fn only_child<T: Owned>(take node: Node<T>) -> Node<T> {
  match take node.contents {
    :leaf(_) => panic("only a branch has a child")
    :branch(children) => {
      var rest = take children
      rest.remove(0)
    }
  }
}

// allow(may-not-terminate): Each call goes one level down the tree.
fn Node.remove(edit self, start: Int, end: Int, edit removed: List<Token<T>>) {
  proved require 0 <= start <= end <= @size()
  claim identical(@tokens(), spliced((old self).tokens(), start, end, []))
  claim identical(removed, old removed + (old self).tokens()[start..end])

  match edit @contents {
    :leaf(chunk) => chunk.remove(start, end, edit removed)
    :branch(children) => {
      spec before = children
      spec all = tokens_of(before)
      var offset = 0
      for index, edit child in children {
        invariant children.size == before.size and identical(children[index..], before[index..])
        invariant offset == offset_of(before, index) <= all.size
        invariant identical(
          tokens_of(children[..index]),
          spliced(all[..offset], min(start, offset), min(end, offset), []),
        )
        invariant identical(removed, old removed + all[min(start, offset)..min(end, offset)])

        proof child_lies_at(before, index)
        size = child.size()
        if start < offset + size and offset < end {
          child.remove(max(start - offset, 0), min(end - offset, size), edit removed)
        }

        offset += size
      }

      merge_underfull(edit children)
    }
  }

  @summary = @contents.summarize()
}

// Merges each underfull node with a neighbor. A node that has no neighbor stays underfull, but then
// so is its parent, and merging that parent gives it one.
// allow(may-not-terminate): Each merge leaves fewer underfull nodes, and recurses one level down.
fn merge_underfull<T: Owned>(edit nodes: List<Node<T>>) {
  claim identical(tokens_of(nodes), tokens_of(old nodes))

  var index = 0
  while index < nodes.size and nodes.size > 1 {
    if nodes[index].contents.is_underfull() {
      spec before = nodes
      index = min(index, nodes.size - 2)
      next = nodes.remove(index + 1)
      nodes[index].append(next)
      proof regrouped(before, nodes, index, index + 2, [nodes[index]])
      split_if_overfull(edit nodes, index)
    } else {
      index += 1
    }
  }
}

fn Node.append(edit self, take next: Node<T>) {
  claim identical(@tokens(), (old self).tokens() + (old next).tokens())

  match edit @contents {
    :leaf(chunk) => {
      :leaf(more) = take next.contents else panic("neighbors are equally tall")
      chunk.insert(chunk.kinds.size, more)
    }
    :branch(children) => {
      :branch(more) = take next.contents else panic("neighbors are equally tall")
      children.append(more)
      merge_underfull(edit children)
    }
  }

  @summary = @contents.summarize()
}

fn split_if_overfull<T: Owned>(edit nodes: List<Node<T>>, index: Int) {
  claim identical(tokens_of(nodes), tokens_of(old nodes))

  if not nodes[index].contents.is_overfull() { return }
  pieces = split(nodes.remove(index))
  spec inserted = pieces
  nodes.replace_range(index, index, pieces)
  proof regrouped(old nodes, nodes, index, index + 1, inserted)
}

// Cuts a node into as few pieces as will fit, of nearly equal widths.
fn split<T: Owned>(take node: Node<T>) -> List<Node<T>> {
  claim identical(tokens_of(result), (old node).tokens())

  var rest = take node.contents, pieces = List<Node<T>>()

  // Cutting from the end moves each item once. The first piece is cut off too, so that it doesn't
  // keep the memory of a large paste.
  for piece in reverse 0..rest.width().ceil_div(rest.capacity()) {
    invariant identical(rest.tokens() + tokens_of(pieces.reversed()), (old node).tokens())
    invariant piece > 0 or rest.width() == 0

    width = rest.width() / (piece + 1)
    pieces.push(Node.of(rest.split_off(rest.width() - width)))
  }

  pieces.reverse()
  pieces
}

fn Contents.summarize(self) -> Summary {
  claim result.describes(@kinds())

  match self {
    :leaf(chunk) => Summary.of_kinds(chunk.kinds)
    :branch(children) => {
      var summary = Summary {}
      for index, child in children {
        invariant summary.covers(@kinds(), 0, offset_of(children, index))

        spec offset = offset_of(children, index)
        proof child_lies_at(children, index)
        proof summary_of_part(@kinds(), child.kinds(), offset, 0, child.size(), child.summary)
        summary = summary.then(child.summary)
      }

      summary
    }
  }
}

// Counts a leaf's tokens or a branch's children.
fn Contents.width(self) -> Size {
  match self {
    :leaf(chunk) => chunk.kinds.size
    :branch(children) => children.size
  }
}

fn Contents.capacity(self) -> Size {
  match self {
    :leaf(_) => leaf_capacity
    :branch(_) => branch_capacity
  }
}

fn Contents.is_overfull(self) -> Bool { @width() > @capacity() }

// A split leaves its pieces half full, so the next few removals don't have to merge them again.
fn Contents.is_underfull(self) -> Bool { @width() < @capacity() / 4 }

fn Contents.split_off(edit self, at: Int) -> Contents<T> {
  claim @width() == at and identical(@tokens() + result.tokens(), (old self).tokens())

  match edit self {
    :leaf(chunk) => :leaf(chunk.split_off(at))
    :branch(children) => :branch(children.split_off(at))
  }
}

pub spec fn Contents.tokens(self) -> [Token<T>] {
  match self {
    :leaf(chunk) => chunk.tokens()
    :branch(children) => children.flat_map(child => child.contents.tokens())
  }
}

pub spec fn Contents.kinds(self) -> [Kind] { @tokens().map(token => token.kind) }

pub spec fn Node.tokens(self) -> [Token<T>] { @contents.tokens() }

pub spec fn Node.kinds(self) -> [Kind] { @contents.kinds() }

pub spec fn tokens_of<T: Owned>(nodes: [Node<T>]) -> [Token<T>] {
  nodes.flat_map(node => node.contents.tokens())
}

// Counts the tokens before one of the nodes.
pub spec fn offset_of<T: Owned>(nodes: [Node<T>], index: Int) -> Int {
  tokens_of(nodes[..index]).size
}
