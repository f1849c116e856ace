import system { FakeLog, FakeStdout }

test "the demo traces all of its faults to the link that wasn't cleared" {
  var stdout = FakeStdout.new()
  with Console = edit stdout, Log = FakeLog.new() { main() }
  printed = stdout.out.utf8_lossy()
  expect printed.starts_with("tree: sound\n") and printed.contains("tree: 1 finding\n")
  expect printed.contains("Likely damage: node[1].left\n")
}
