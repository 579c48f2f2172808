import system { FakeLog, FakeStdout }

test "the day goes as README.md shows" {
  var stdout = FakeStdout.new()
  code = with Console = edit stdout, Log = FakeLog.new() { main() }
  expect code == 0
  expect stdout.out.utf8_lossy().trim_end() == """
    tablet  loss  ring limit  slowest ring  radio on
    Edith     0%          1s         792ms  33.1 min
    Walter    0%          3s        2705ms  30.9 min
    Mabel    20%          1s         817ms  63.3 min

    Each tablet spent 30 of the day's 1440 minutes on calls.
    """
}
