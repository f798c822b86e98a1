import system { FakeLog, FakeStdout }

test "the words with two meanings are the bridges" {
  var stdout = FakeStdout.new()
  code = with Console = edit stdout, Log = FakeLog.new() { main() }
  expect code == 0
  expect stdout.out.utf8_lossy().lines() == [
    "density 1.00",
    "community 0: bank current river stream",
    "community 1: bank interest loan money",
    "community 2: current voltage wire",
    "community 3: hobby interest pastime",
    "bank is 50% in 0, 50% in 1",
    "current is 60% in 0, 40% in 2",
    "interest is 60% in 1, 40% in 3",
  ]
}
