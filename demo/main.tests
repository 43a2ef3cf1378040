import system { FakeLog, FakeStdout }

test "the false alarm disappears, and checkout can borrow search's errors" {
  var stdout = FakeStdout.new()
  code = with Console = edit stdout, Log = FakeLog.new() { main() }
  expect code == 0
  printed = stdout.out.utf8_lossy()
  expect printed.starts_with("Kinds of error reported: 12\nAfter withdrawing a false alarm: 11\n")
  expect printed.contains("1.2% stale index, which only search has had")
}
