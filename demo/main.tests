import system { FakeLog, FakeStdout }

test "the workshop only goes without when demand first triples" {
  var stdout = FakeStdout.new()
  code = with Console = edit stdout, Log = FakeLog.new() { main() }
  expect code == 0
  printed = stdout.out.utf8_lossy()
  rows = printed.lines()[1..].map(line => line.words().list())
  expect rows.size == 24
  expect rows.filter(row => row[6] != "0").map(row => row[0]) == ["16"]
}
