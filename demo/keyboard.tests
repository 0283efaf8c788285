import system { FakeLog, FakeStdout }

const readme: [u8] = embed "../README.md"
const source: [u8] = embed "keyboard.stet"

test "the user gets back to the control where they began" {
  var stdout = FakeStdout.new()
  code = with Console = edit stdout, Log = FakeLog.new() { main() }
  expect code == 0
  expect stdout.out.utf8_lossy() == """
    focus edit
    focus title
    focus style
    focus bold
    hide styles
    focus style
    hide form
    focus edit

    """
}

test "README.md shows this session" {
  session = source.cut_bytes("Stack }\n").1 else panic("the demo imports Stack")
  expect readme.contains(session)
}
