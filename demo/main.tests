import system { FakeLog, FakeStdout }

test "the demo ends by wrapping the grown selection" {
  var stdout = FakeStdout.new()
  with Console = edit stdout, Log = FakeLog.new() { main() }
  expect stdout.out.utf8_lossy().ends_with("  (* [(+ a b) (- c d)])\n     ^^^^^^^^^^^^^^^^^\n")
}
