import system { FakeLog, FakeStdout }

test "the travel range follows its rows until they're deleted" {
  var stdout = FakeStdout.new()
  code = with Console = edit stdout, Log = FakeLog.new() { main() }
  expect code == 0
  expect stdout.out.utf8_lossy().lines() == [
    "Added rent above: travel moved to row 1, and costs 280",
    "Added a taxi inside: travel now has 3 rows, and costs 305",
    "The list ends at row 3",
    "Put the hotel first: travel is unchanged, and costs 305",
    "Called off the trip: travel is gone",
  ]
}
