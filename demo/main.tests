import system { FakeLog, FakeStdout }

test "the demo prints each graph, and explains Ash's links" {
  var stdout = FakeStdout.new()
  code = with Console = edit stdout, Log = FakeLog.new() { main() }
  expect code == 0
  expect stdout.out.utf8_lossy().lines() == [
    "At 1: Ash-Birch Ash-Cedar Birch-Cedar Birch-Dell Birch-Elm Cedar-Dell Dell-Elm",
    "At 3/2: Ash-Cedar Birch-Cedar Birch-Dell Birch-Elm Cedar-Dell Dell-Elm",
    "At 2: Ash-Cedar Birch-Cedar Birch-Dell Dell-Elm",
    "Ash-Birch is blocked by Cedar past 61/50",
    "Ash-Cedar is linked up to 2",
    "Ash-Dell is blocked by Cedar at every setting",
    "Ash-Elm is blocked by Birch at every setting",
  ]
}
