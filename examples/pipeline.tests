import system { FakeLog, FakeStdout }

test "the sample rejoins the lots that it was tapped from" {
  var stdout = FakeStdout.new()
  code = with Console = edit stdout, Log = FakeLog.new() { main() }
  expect code == 0
  expect stdout.out.utf8_lossy().lines().last_items(4) == [
    "With the sample put back: 155834 cents",
    "  diesel #1 [250..600], 350 liters, 52501 cents",
    "  petrol #2 [0..400], 400 liters, 70000 cents",
    "  kerosene #3 [0..250], 250 liters, 33333 cents",
  ]
}
