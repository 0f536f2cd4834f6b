import system { FakeLog, FakeStdout }

test "the demo packs one value of each kind" {
  var stdout = FakeStdout.new()
  code = with Console = edit stdout, Log = FakeLog.new() { main() }
  expect code == 0
  expect stdout.out.utf8_lossy().lines() == [
    "A direction in 16 bits is within 0.638 degrees.",
    "  0.48, -0.6, 0.64 -> 21993 -> 0.488, -0.597, 0.637",
    "A rotation within 0.25 degrees takes 31 bits.",
    "  The worst of 600 frames is number 27, off by 0.218 degrees.",
    "Three percentages take 13 bits.",
    "  a third each -> 2244 -> [34, 33, 33]",
  ]
}
