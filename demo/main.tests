import system { FakeLog, FakeStdout }

test "the walker is sent next door, and the driver across town" {
  var stdout = FakeStdout.new()
  code = with Console = edit stdout, Log = FakeLog.new() { main() }
  expect code == 0
  expect stdout.out.utf8_lossy() == """
    Walking
      Corner Loaf    1.97 = 1.10 text + 0.87 distance, 100 m away
      Midnight Oven  1.92 = 1.90 text + 0.02 distance, 3000 m away
      Dawn Buns      1.50 = 1.00 text + 0.50 distance, 500 m away
    Driving
      Midnight Oven  2.56 = 1.90 text + 0.66 distance, 3000 m away
      Corner Loaf    2.09 = 1.10 text + 0.99 distance, 100 m away
      Dawn Buns      1.93 = 1.00 text + 0.93 distance, 500 m away

    """
}
