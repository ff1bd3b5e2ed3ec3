import system { FakeLog, FakeStdout }

test "the crate is mapped and then forgotten, and the walls stay" {
  var stdout = FakeStdout.new()
  code = with Console = edit stdout, Log = FakeLog.new() { main() }
  expect code == 0

  text = stdout.out.utf8_lossy()
  (before, rest) = text.cut_text("The crate is taken away.")
  expect before.contains("...#####+...")

  after = rest else panic("the demo stopped early")
  wall = "#".repeat(40) + "+"
  expect after.lines().filter(line => line.has('#')) == [wall[..], wall[..]]
}
