import system { FakeLog, FakeStdout }

test "the day goes as README.md shows" {
  var stdout = FakeStdout.new()
  code = with Console = edit stdout, Log = FakeLog.new() { main() }
  expect code == 0
  expect stdout.out.utf8_lossy().trim_end() == """
    tablet  loss  ring limit  slowest ring  radio on  expired
    Edith     0%          1s         862ms  33.2 min       81
    Walter    0%          3s        2805ms  30.9 min      432
    Mabel    20%          1s         781ms  63.8 min      113

    Each tablet spent 30 of the day's 1440 minutes on calls.
    Rings last 30s, and voice lasts 200ms.
    A packet whose lifetime is shorter than the ring limit can expire during a doze.
    """
}
