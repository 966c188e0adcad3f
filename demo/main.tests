import system { FakeLog, FakeStdout }

test "the truss arrives, after two stops and a refusal" {
  var stdout = FakeStdout.new()
  code = with Console = edit stdout, Log = FakeLog.new() { main() }
  printed = stdout.out.utf8_lossy()
  expect code == 0 and printed.contains("60.0 mm/s, slowed by hoist 0")
  expect printed.lines().filter_map(line => line.cut_text(": ").1) == [
    "hoist 2's brake wasn't open when it should have been",
    "hoist 2's load has shifted",
    "the command wasn't made since the group last parked",
    "the frame has arrived",
  ]
}
