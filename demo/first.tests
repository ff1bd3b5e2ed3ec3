import system { FakeLog, FakeStdout }

const readme: [u8] = embed "../README.md"
const source: [u8] = embed "first.stet"

test "README.md shows this program, and what it prints" {
  program = try source.utf8_lossy().cut_text("import rangemap").1
  expect readme.contains("```stet\nimport local/rangemap{program}```")

  var stdout = FakeStdout.new()
  code = with Console = edit stdout, Log = FakeLog.new() { main() }
  expect code == 0
  expect readme.contains("```\n{stdout.out.utf8_lossy()}```")
}
