import system { FakeLog, FakeStdout }

test "the user backs out of each overlay in turn" {
  var stdout = FakeStdout.new()
  code = with Console = edit stdout, Log = FakeLog.new() { main() }
  expect code == 0
  expect stdout.out.utf8_lossy() == """
    Interactive: [dialog, menu, color]
    Scroll locked: [the page, dialog]
    Press the color slider
      pass it to color
    Drag out, and release on the backdrop
      pass it to color
    Escape
      close color
    Press the menu's button
      close menu
    Release it
    Press the backdrop
    Release it
      dialog has unsaved work
    Choose to give the work up
      close dialog
    Interactive: [the page]
    Scroll locked: []
    Back
      pass it to the page

    """
}
