import system { FakeLog, FakeStdout }

test "the bakery is told of both refills, and when to order" {
  var stdout = FakeStdout.new()
  code = with Console = edit stdout, Log = FakeLog.new() { main() }
  printed = stdout.out.utf8_lossy()
  expect code == 0
  expect printed.contains("with 4200:\n  Mon 11 Jan 15:00  +2046\n  Sat 23 Jan 15:00  +2154\n")
  expect printed.ends_with("so order by Wed 03 Feb 01:06.\n")
}
