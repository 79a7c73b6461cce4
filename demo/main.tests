import system { FakeLog, FakeStdout }

test "the demo finds Bo by venue, and Cy by shared papers" {
  var stdout = FakeStdout.new()
  code = with Console = edit stdout, Log = FakeLog.new() { main() }
  expect code == 0

  printed = stdout.out.utf8_lossy()
  expect printed.contains("2 paths through venue VLDB, such as Ann - Fast Joins - VLDB")
  expect printed.lines().filter(line => not line.starts_with("    ")) == [
    "By venue",
    "  Bo 0.86",
    "  Cy 0.33",
    "Mostly by shared papers",
    "  Cy 0.47",
    "  Bo 0.17",
    "By venue, without Lazy Views",
    "  Bo 1.00",
  ]
}
