import system { FakeLog, FakeStdout }

test "the demo renames one match, passes over the other, and highlights a phrase" {
  var stdout = FakeStdout.new()
  code = with Console = edit stdout, Log = FakeLog.new() { main() }
  expect code == 0
  expect stdout.out.utf8_lossy() == """
    Try the Acme Kettle today [steam]
    Made by Acme
    Kettle descaler is sold separately.

    Replacing the match in nodes [[0, 1, 0], [0, 2, 0]]
    Leaving the match in nodes [[1, 0], [2, 0]], which crosses a block boundary

    <p><mark>Try <b>the QuickBoil</b></mark><a href="/shop"> today</a> <img alt="steam"></p>
    <p>Made by Acme</p>
    <p>Kettle descaler is sold separately.</p>

    """
}
