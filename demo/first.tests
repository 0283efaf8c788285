import system { FakeLog, FakeStdout }

const readme: [u8] = embed "../README.md"
const source: [u8] = embed "first.stet"

test "README.md shows this program, as a user would import it" {
  program = source.cut_bytes("import overlays").1 else panic("the demo imports the package")
  expect readme.contains(concat(["```stet\nimport ui/overlays", program, "```\n"]))
}

test "README.md shows what this program prints" {
  var stdout = FakeStdout.new()
  code = with Console = edit stdout, Log = FakeLog.new() { main() }
  expect code == 0
  expect readme.contains("```text\n{stdout.out.utf8_lossy()}```\n")
}
