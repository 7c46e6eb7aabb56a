// Searches that leap over each node whose summary shows that the answer isn't inside it. A search
// only enters the nodes that hold its start or its answer, so it takes logarithmic time.

part lemmas/search

import ./node { Node, child_lies_at, offset_of }
import ./summary {
  Kind, Summary, floor_of_part, level, level_of_part, lies_at, never_below, summary_of_part,
}

// A search looks for the nearest gap that's `drop` levels below the gap where it started. If that
// isn't in a node, it says how far the level still has to drop from the node's far edge.
pub type Outcome = found(Int) | missed(Int)

// Finds the `drop`th closer after a gap that has no opener after that gap.
pub fn closer_after<T: Owned>(node: Node<T>, gap: Int, drop: Int) -> Outcome {
  proved require 0 <= gap <= node.size(), drop > 0
  claim result.is_after(node.kinds(), gap, drop)

  if gap == 0 and node.summary.loose_closers() < drop { return :missed(drop + node.summary.net) }

  match node.contents {
    :leaf(chunk) => scan_forward(chunk.kinds, gap, drop)
    :branch(children) => {
      var offset = 0, left = drop
      for index, child in children {
        invariant offset == offset_of(children, index)
        invariant has_to_drop(
          node.kinds(),
          gap,
          max(gap, offset),
          level(node.kinds(), gap) - drop,
          max(gap, offset),
          left,
        )

        proof child_lies_at(children, index)
        if gap < offset + child.size() {
          start = max(gap - offset, 0)
          outcome = closer_after(child, start, left)
          proof outcome_after_in_part(node.kinds(), child.kinds(), offset, start, left, outcome)
          match outcome {
            :found(at) => return :found(offset + at)
            :missed(rest) => left = rest
          }
        }

        offset += child.size()
      }

      :missed(left)
    }
  }
}

// Finds the `drop`th opener before a gap that has no closer before that gap, counting backward.
pub fn opener_before<T: Owned>(node: Node<T>, gap: Int, drop: Int) -> Outcome {
  proved require 0 <= gap <= node.size(), drop > 0
  claim result.is_before(node.kinds(), gap, drop)

  if gap == node.size() and node.summary.loose_openers() < drop {
    return :missed(drop - node.summary.net)
  }

  match node.contents {
    :leaf(chunk) => scan_backward(chunk.kinds, gap, drop)
    :branch(children) => {
      var offset: Int = node.size(), left = drop
      for index, child in reverse children {
        invariant offset == offset_of(children, index)
        invariant has_to_drop(
          node.kinds(),
          min(gap, offset),
          gap,
          level(node.kinds(), gap) - drop,
          min(gap, offset),
          left,
        )

        proof child_lies_at(children, index)
        offset -= child.size()
        if offset < gap {
          end = min(gap - offset, child.size())
          outcome = opener_before(child, end, left)
          proof outcome_before_in_part(node.kinds(), child.kinds(), offset, end, left, outcome)
          match outcome {
            :found(at) => return :found(offset + at)
            :missed(rest) => left = rest
          }
        }
      }

      :missed(left)
    }
  }
}

fn scan_forward(kinds: [Kind], gap: Int, drop: Int) -> Outcome {
  proved require 0 <= gap <= kinds.size, drop > 0
  claim result.is_after(kinds, gap, drop)

  var left = drop
  for at in gap..kinds.size {
    invariant has_to_drop(kinds, gap, at, level(kinds, gap) - drop, at, left)

    left += kinds[at].step
    if left == 0 { return :found(at) }
  }

  :missed(left)
}

fn scan_backward(kinds: [Kind], gap: Int, drop: Int) -> Outcome {
  proved require 0 <= gap <= kinds.size, drop > 0
  claim result.is_before(kinds, gap, drop)

  var left = drop
  for at in reverse 0..gap {
    invariant has_to_drop(kinds, at, gap, level(kinds, gap) - drop, at, left)

    left -= kinds[at].step
    if left == 0 { return :found(at) }
  }

  :missed(left)
}

// Summarizes the tokens between two gaps.
pub fn summarize<T: Owned>(node: Node<T>, start: Int, end: Int) -> Summary {
  proved require 0 <= start <= end <= node.size()
  claim result.covers(node.kinds(), start, end)

  if start == 0 and end == node.size() { return node.summary }

  match node.contents {
    :leaf(chunk) => {
      summary = Summary.of_kinds(chunk.kinds[start..end])
      proof summary_of_part(chunk.kinds, chunk.kinds[start..end], start, 0, end - start, summary)
      summary
    }
    :branch(children) => {
      var summary = Summary {}, offset = 0
      for index, child in children {
        invariant offset == offset_of(children, index)
        invariant summary.covers(node.kinds(), start, offset.clamp(start, end))

        proof child_lies_at(children, index)
        if start < offset + child.size() and offset < end {
          low = max(start - offset, 0)
          high = min(end - offset, child.size())
          part = summarize(child, low, high)
          proof summary_of_part(node.kinds(), child.kinds(), offset, low, high, part)
          summary = summary.then(part)
        }

        offset += child.size()
      }

      summary
    }
  }
}

// This is the right outcome of a search that goes forward from `gap`.
pub spec fn Outcome.is_after(self, kinds: [Kind], gap: Int, drop: Int) -> Bool {
  target = level(kinds, gap) - drop
  match self {
    :found(at) => gap <= at < kinds.size
      and level(kinds, at + 1) == target
      and never_below(kinds, gap, at, target + 1)
    :missed(left) => has_to_drop(kinds, gap, kinds.size, target, kinds.size, left)
  }
}

pub spec fn Outcome.is_before(self, kinds: [Kind], gap: Int, drop: Int) -> Bool {
  target = level(kinds, gap) - drop
  match self {
    :found(at) =>
      0 <= at < gap and level(kinds, at) == target and never_below(kinds, at + 1, gap, target + 1)
    :missed(left) => has_to_drop(kinds, 0, gap, target, 0, left)
  }
}

// The gaps from `start` to `end` are all above the target, and the one at `edge` is `left` above
// it.
pub spec fn has_to_drop(
  kinds: [Kind],
  start: Int,
  end: Int,
  target: Int,
  edge: Int,
  left: Int,
) -> Bool {
  never_below(kinds, start, end, target + 1) and left == level(kinds, edge) - target and left > 0
}
