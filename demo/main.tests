import system { FakeLog, FakeStdout }

const expected = """
  The device names a block 0@1, which is page 0 in cycle 1.
  Cleaning moves it to 4@1. For now, both names work.
    0@1 reads "heron"
    4@1 reads "heron"
  The host acknowledges the move, and page 0 goes to another block.
    0@1 reads nothing
    0@2 reads "otter"
  A volume takes 1036 writes, and repairs its map for 28 moves.
  It's closed, and the device cleans alone until 2 notices wait.
  Opened again, block 35 reads "block 35".
  """

test "the demo tells its story" {
  var stdout = FakeStdout.new()
  code = with Console = edit stdout, Log = FakeLog.new() { main() }
  expect code == 0 and stdout.out.utf8_lossy() == "{expected}\n"
}
