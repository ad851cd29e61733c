import system { FakeLog, FakeStdout }

test "the carts get past one another, and the lazy plan is refused" {
  var stdout = FakeStdout.new()
  code = with Console = edit stdout, Log = FakeLog.new() { main() }
  expect code == 0
  output = stdout.out.utf8_lossy()
  expect output.lines()[2].starts_with("A..C.+B")
  expect output.contains("They arrive at ticks [10, 9, 9], for a total of 28.\n")
  expect output.ends_with("If C stays put, movers 0 and 2 are both on node 10 at tick 5.\n")
}
