expect Summary.of_kinds([]) == Summary {}

expect Summary.of_kinds([:closer, :plain, :opener, :opener])
  == Summary { size: 4, net: 1, lowest: -1 }

test "two summaries join into the summary of both runs" (left: List<Kind>, right: List<Kind>) {
  expect Summary.of_kinds(left).then(Summary.of_kinds(right)) == Summary.of_kinds(left + right)
}

test "the loose brackets are those that a scan leaves over" (kinds: List<Kind>) {
  var open = 0, stray = 0
  for kind in kinds {
    match kind {
      :opener => open += 1
      :closer => if open > 0 { open -= 1 } else { stray += 1 }
      :plain => {}
    }
  }

  summary = Summary.of_kinds(kinds)
  expect summary.loose_openers() == open and summary.loose_closers() == stray
}
