// Searches that leap over each node whose summary shows that the answer isn't inside it. A search
// only enters the nodes that hold its start or its answer, so it takes logarithmic time.

import ./node { Node }
import ./summary { Kind, Summary }

// A search looks for the nearest gap that's `drop` levels below the gap where it started. If that
// isn't in a node, it says how far the level still has to drop from the node's far edge.
pub type Outcome = found(Int) | missed(Int)

// Finds the `drop`th closer after a gap that has no opener after that gap.
pub fn closer_after<T: Owned>(node: Node<T>, gap: Int, drop: Int) -> Outcome {
  if gap == 0 and node.summary.loose_closers() < drop { return :missed(drop + node.summary.net) }

  match node.contents {
    :leaf(chunk) => scan_forward(chunk.kinds, gap, drop)
    :branch(children) => {
      var offset = 0, left = drop
      for child in children {
        if gap < offset + child.size() {
          match closer_after(child, max(gap - offset, 0), left) {
            :found(at) => return :found(offset + at)
            :missed(rest) => left = rest
          }
        }

        offset += child.size()
      }

      :missed(left)
    }
  }
}

// Finds the `drop`th opener before a gap that has no closer before that gap, counting backward.
pub fn opener_before<T: Owned>(node: Node<T>, gap: Int, drop: Int) -> Outcome {
  if gap == node.size() and node.summary.loose_openers() < drop {
    return :missed(drop - node.summary.net)
  }

  match node.contents {
    :leaf(chunk) => scan_backward(chunk.kinds, gap, drop)
    :branch(children) => {
      var offset: Int = node.size(), left = drop
      for child in reverse children {
        offset -= child.size()
        if offset < gap {
          match opener_before(child, min(gap - offset, child.size()), left) {
            :found(at) => return :found(offset + at)
            :missed(rest) => left = rest
          }
        }
      }

      :missed(left)
    }
  }
}

fn scan_forward(kinds: [Kind], gap: Int, drop: Int) -> Outcome {
  var left = drop
  for at in gap..kinds.size {
    left += kinds[at].step
    if left == 0 { return :found(at) }
  }

  :missed(left)
}

fn scan_backward(kinds: [Kind], gap: Int, drop: Int) -> Outcome {
  var left = drop
  for at in reverse 0..gap {
    left -= kinds[at].step
    if left == 0 { return :found(at) }
  }

  :missed(left)
}

// Summarizes the tokens between two gaps.
pub fn summarize<T: Owned>(node: Node<T>, start: Int, end: Int) -> Summary {
  if start == 0 and end == node.size() { return node.summary }

  match node.contents {
    :leaf(chunk) => Summary.of_kinds(chunk.kinds[start..end])
    :branch(children) => {
      var summary = Summary {}, offset = 0
      for child in children {
        if start < offset + child.size() and offset < end {
          part = summarize(child, max(start - offset, 0), min(end - offset, child.size()))
          summary = summary.then(part)
        }

        offset += child.size()
      }

      summary
    }
  }
}
