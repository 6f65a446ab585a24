import system { FakeLog, FakeStdout }

test "every worker's primes reach the coordinator, with one page copied from each" {
  var stdout = FakeStdout.new()
  code = with Console = edit stdout, Log = FakeLog.new() { main() }
  expect code == 0
  expect stdout.out.utf8_lossy().lines() == [
    "Ada found 9592 primes",
    "  posted: 149408 bytes handed over, 4096 copied",
    "  received: 153504 bytes handed over, 0 copied",
    "Bo found 8392 primes",
    "  posted: 130208 bytes handed over, 4096 copied",
    "  received: 134304 bytes handed over, 0 copied",
    "Cy found 8013 primes",
    "  posted: 124144 bytes handed over, 4096 copied",
    "  received: 128240 bytes handed over, 0 copied",
  ]
}
