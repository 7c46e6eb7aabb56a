import random
import ./measure { NoExtents }
import ./search

type Tree = Branch<Int, NoExtents>

// Each token has a number of its own, so that one which is lost or moved is noticed.
fn numbered(edit rng: random.Rng, first: Int, count: Int) -> List<Token<Int>> {
  List.filled_by(count, i => Token { kind: Kind.all[rng.below(3)], value: first + i })
}

// A child whose summary was counted from its tokens.
data Child { counted: Summary }

Child is Summarized {
  spec fn spec_summary(self) -> Summary { @counted }
  fn summary(self) -> Summary { @counted }
}

// Checks the shape and the indexes of a whole tree, and returns its tokens and its tree height.
fn inspect(branch: Tree, is_root: Bool = true) -> (List<Token<Int>>, Int) {
  var parts = List<List<Token<Int>>>(), tree_height = 1
  match branch.children {
    :leaves(leaves) => {
      expect (if is_root { 1 } else { 8 }) <= leaves.size <= 32
      for leaf in leaves {
        expect leaves.size == 1 or leaf.size() >= 64
        parts.push(List.filled_by(leaf.size(), at => {
          Token { kind: leaf.heights.kind(u8(at)), value: leaf.values[at] }
        }))
      }
    }
    :branches(branches) => {
      expect (if is_root { 2 } else { 8 }) <= branches.size <= 32
      for slot, child in branches {
        (below, child_tree_height) = inspect(child, is_root: false)
        expect slot == 0 or tree_height == child_tree_height + 1
        tree_height = child_tree_height + 1
        parts.push(below)
      }
    }
  }

  summaries = parts.map(part => Summary.of_kinds(part.map(token => token.kind)))
  expect branch.index
    == Index.of(summaries.map(counted => Child { counted }), proof_only(summaries))
  (parts.flatten(), tree_height)
}

test "a paste of any size makes the shortest tree" {
  (count, tree_height) =
    each((0, 1), (224, 1), (225, 1), (7168, 1), (7232, 2), (229_376, 2), (229_440, 3))
  var rng = random.new(1), root = Tree.empty()
  tokens = numbered(edit rng, 0, count)
  insert_all(edit root, 0, tokens)
  expect inspect(root) == (tokens, tree_height)
  expect inspect(Tree.of_tokens(tokens)) == (tokens, tree_height)

  for at, token in tokens {
    location = search.locate(root, at)
    expect location.leaf().values[location.at] == token.value
  }
}

type Spot = front | middle | back

test "typing in one spot keeps the tree balanced" {
  spot = each(Spot.all)
  var rng = random.new(2), root = Tree.empty(), model = List<Token<Int>>()
  for token in numbered(edit rng, 0, 12_000) {
    at = match spot {
      :front => 0
      :middle => model.size / 2
      :back => model.size
    }

    insert(edit root, at, token)
    model.insert(at, token)
  }

  expect inspect(root) == (model, 2)
}

test "a cut that leaves only scraps of a tall tree keeps it balanced" {
  keep_front = each(0, 1, 70, 1100, 9000)
  keep_back = each(0, 1, 70, 1100, 9000)
  var rng = random.new(3), root = Tree.empty()
  tokens = numbered(edit rng, 0, 270_000)
  insert_all(edit root, 0, tokens)

  end = tokens.size - keep_back
  expect remove(edit root, keep_front, end) == tokens[keep_front..end]
  expect inspect(root).0 == tokens[..keep_front] + tokens[end..]
}

test "deleting in one spot keeps the tree balanced" {
  spot = each(Spot.all)
  var rng = random.new(4), root = Tree.empty(), model = numbered(edit rng, 0, 9000)
  insert_all(edit root, 0, model)
  while not model.is_empty() {
    at = match spot {
      :front => 0
      :middle => model.size / 2
      :back => model.size - 1
    }

    expect remove(edit root, at, at + 1) == [model.remove(at)]
    if model.size % 50 == 0 { expect inspect(root).0 == model }
  }
}

test "cuts and pastes of every scale agree with a list, and keep the tree balanced" {
  var rng = random.new(each(0..6)), root = Tree.empty(), model = List<Token<Int>>(), made = 0
  for _ in 0..120 {
    count = rng.below(1 << rng.below(16))
    if rng.below(30_000) >= model.size {
      at = rng.below(model.size + 1)
      tokens = numbered(edit rng, made, count)
      made += count
      insert_all(edit root, at, tokens)
      model.replace_range(at, at, tokens)
    } else {
      start = rng.below(model.size + 1)
      end = min(start + count, model.size)
      expect remove(edit root, start, end) == model[start..end]
      model.remove_range(start, end)
    }

    expect inspect(root).0 == model
  }
}
