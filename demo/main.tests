import system { FakeLog, FakeStdout }

test "the demo keeps each name with its price and date" {
  var stdout = FakeStdout.new()
  code = with Console = edit stdout, Log = FakeLog.new() { main() }
  expect code == 0
  expect stdout.out.utf8_lossy().lines() == [
    "Cheapest first, by [1, 2, 0]:",
    "  bread  280  Jan 6",
    "  jam    320  Jan 5",
    "  tea    450  Jan 4",
    "Undone:",
    "  tea    450  Jan 4",
    "  bread  280  Jan 6",
    "  jam    320  Jan 5",
    "Dearest first, by the swaps [(1, 2)]:",
    "  tea    450  Jan 4",
    "  jam    320  Jan 5",
    "  bread  280  Jan 6",
    "Ranks of tea, bread and jam, from the cheapest: [2, 0, 1]",
    "[0, 2, 2] is refused: the index at position 2 repeats an earlier one",
  ]
}
