import system { FakeLog, FakeStdout }

test "the demo finds its way around the poem" {
  var stdout = FakeStdout.new()
  code = with Console = edit stdout, Log = FakeLog.new() { main() }
  expect code == 0
  expect stdout.out.utf8_lossy().starts_with("""
    108 bytes in 6 lines
    harbor is at line 4, column 6
    the second line is: on little cat feet.
    """)
}
