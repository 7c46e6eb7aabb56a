import random
import ./chunk { Token }

// Each token has a number of its own, so that one which is lost or moved is noticed.
fn numbered(edit rng: random.Rng, first: Int, count: Int) -> List<Token<Int>> {
  List.filled_by(count, i => Token { kind: Kind.all[rng.below(3)], value: first + i })
}

// Checks the shape and the summaries of a whole tree, and returns its tokens and its height.
fn inspect(node: Node<Int>, is_root: Bool = true) -> (List<Token<Int>>, Int) {
  var tokens = List<Token<Int>>(), height = 1
  match node.contents {
    :leaf(chunk) => {
      expect (if is_root { 0 } else { 16 }) <= chunk.kinds.size <= 64
      for at, kind in chunk.kinds { tokens.push(Token { kind, value: chunk.values[at] }) }
    }
    :branch(children) => {
      expect (if is_root { 2 } else { 4 }) <= children.size <= 16
      for index, child in children {
        (below, child_height) = inspect(child, is_root: false)
        expect index == 0 or height == child_height + 1
        height = child_height + 1
        tokens.append(below)
      }
    }
  }

  expect node.summary == Summary.of_kinds(tokens.map(token => token.kind))
  (tokens, height)
}

test "a paste of any size makes a tree of the least height" {
  (count, height) = each((0, 1), (64, 1), (65, 2), (1024, 2), (1025, 3), (16_384, 3), (16_385, 4))
  var rng = random.new(1), root = Node<Int>.empty()
  tokens = numbered(edit rng, 0, count)
  insert(edit root, 0, Chunk.of(tokens))
  expect inspect(root) == (tokens, height)

  for at, token in tokens {
    (chunk, inside) = root.leaf_at(at)
    expect chunk.values[inside] == token.value
  }
}

type Spot = front | middle | back

test "typing in one spot keeps the tree balanced" {
  spot = each(Spot.all)
  var rng = random.new(2), root = Node<Int>.empty(), model = List<Token<Int>>()
  for token in numbered(edit rng, 0, 12_000) {
    at = match spot {
      :front => 0
      :middle => model.size / 2
      :back => model.size
    }

    insert(edit root, at, Chunk.of([token]))
    model.insert(at, token)
  }

  expect inspect(root) == (model, 4)
}

test "a cut that leaves only scraps of a tall tree keeps it balanced" {
  keep_front = each(0, 1, 70, 1100)
  keep_back = each(0, 1, 70, 1100)
  var rng = random.new(3), root = Node<Int>.empty()
  tokens = numbered(edit rng, 0, 20_000)
  insert(edit root, 0, Chunk.of(tokens))

  end = tokens.size - keep_back
  expect remove(edit root, keep_front, end) == tokens[keep_front..end]
  expect inspect(root).0 == tokens[..keep_front] + tokens[end..]
}

test "deleting in one spot keeps the tree balanced" {
  spot = each(Spot.all)
  var rng = random.new(4), root = Node<Int>.empty(), model = numbered(edit rng, 0, 3000)
  insert(edit root, 0, Chunk.of(model))
  while not model.is_empty() {
    at = match spot {
      :front => 0
      :middle => model.size / 2
      :back => model.size - 1
    }

    expect remove(edit root, at, at + 1) == [model.remove(at)]
    if model.size % 50 == 0 { expect inspect(root).0 == model }
  }
}

test "cuts and pastes of every scale agree with a list, and keep the tree balanced" {
  var rng = random.new(each(0..6)), root = Node<Int>.empty(), model = List<Token<Int>>(), made = 0
  for _ in 0..120 {
    count = rng.below(1 << rng.below(16))
    if rng.below(30_000) >= model.size {
      at = rng.below(model.size + 1)
      tokens = numbered(edit rng, made, count)
      made += count
      insert(edit root, at, Chunk.of(tokens))
      model.replace_range(at, at, tokens)
    } else {
      start = rng.below(model.size + 1)
      end = min(start + count, model.size)
      expect remove(edit root, start, end) == model[start..end]
      model.remove_range(start, end)
    }

    expect inspect(root).0 == model
  }
}
