// Visits a span's tokens in runs, each of which is from one leaf or from what was typed.

part of buffer

// Calls `visit` with the position, kind and value of each token from `start` up to `end`.
internal inline fn Buffer.each<T: Owned, M: Measure<T>, E>(
  self,
  start: Size,
  end: Size,
  visit: fn(Int, Kind, T) fails E,
) fails E {
  proved require @is_consistent(), start <= end <= @size
  claim before hand_over<T>(at, kind, value) {
    at == start + hand_over.calls.size
      and at < end
      and kind == @kinds()[at]
      and identical(value, @tokens[at].value)
  } except [visit]

  claim if succeeds {
    hand_over.calls.size == end - start and hand_over never failed
  } except [visit]

  var at = start, rest = Rest<T> {}, kinds = [Kind.plain; heights.capacity]
  while at < end {
    invariant start <= at <= end and (at == end or @continues_in(rest.leaves, rest.first, at))
    invariant hand_over.calls.size == at - start and hand_over never failed
    decreases end - at

    run = Walk { buffer: self, at, end, rest }.next_run(edit kinds)
    values = run.values.first_items(end - at)
    for i, kind in kinds[run.offset..run.offset + values.size] {
      invariant hand_over.calls.size == at + i - start and hand_over never failed

      hand_over(at + i, kind, values[i], visit)
    }

    (at, rest) = (at + values.size, run.rest)
  }
}

// `each` calls `visit` through this, since a claim can't name a closure's calls. Each claim about
// it needs `except [visit]`, or it would forbid a closure to call `each` or `tokens` itself.
pub inline fn hand_over<T: Owned, E>(at: Int, kind: Kind, value: T, visit: fn(Int, Kind, T) fails E)
    fails E {
  visit(at, kind, value)
}

// The rest of the leaves under one parent, and the first token in them that's still to come.
data Rest<T: Owned> { leaves: [Leaf<T>] = [], first: Int = 0 }

// Some neighboring tokens' values. Their kinds are in an array of the caller's, from `offset` on.
data Run<T: Owned> { values: [T], offset: Size, rest: Rest<T> }
  where 0 < values.size <= heights.capacity - offset

// A walk that has got as far as gap `at`.
// Release trick: record.
type Walk<T: Owned, M: Measure<T>> { buffer: read Buffer<T, M>, at: Size, end: Size, rest: Rest<T> }
  claim @buffer.is_consistent()
    and @at < @end <= @buffer.size
    and @buffer.continues_in(@rest.leaves, @rest.first, @at)

// Reads on to the end of a leaf, or of what was typed.
fn Walk.next_run(self, edit kinds: [Kind; heights.capacity]) -> Run<T> {
  claim @buffer.has_run(@at, kinds, result.values, result.offset)
  claim @buffer.continues_in(result.rest.leaves, result.rest.first, @at + result.values.size)

  Walk { buffer, at, end, rest } = self
  offset = at - buffer.typed_start()
  if 0 <= offset < buffer.typed.size {
    buffer.window.write_kinds(buffer.typed_start(), edit kinds[..buffer.typed.size])
    return Run { values: buffer.typed[offset..], offset, rest }
  }

  var leaves = rest.leaves, first = rest.first
  if leaves.is_empty() {
    location = search.locate(buffer.root, buffer.in_tree(at))
    (leaves, first) = (location.leaves[location.slot..], Int(location.at))
  }

  leaf = leaves[0]
  if leaves.size > 1 and leaf.values.size - first < end - at { leaves[1].prefetch() }
  leaf.heights.write_kinds(edit kinds)

  // A leaf that was typed into is read in two runs, with the typed tokens between them.
  stop = if offset < 0 { min(first - offset, leaf.values.size) } else { leaf.values.size }
  proof buffer.leaf_has_run(leaves, first, stop, at, kinds)
  Run {
    values: leaf.values[first..stop],
    offset: first,
    rest: if stop < leaf.values.size {
      Rest { leaves, first: stop }
    } else {
      Rest { leaves: leaves[1..] }
    },
  }
}
