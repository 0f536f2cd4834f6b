import system { FakeLog, FakeStdout }

test "the track comes back as README.md shows it" {
  var stdout = FakeStdout.new()
  code = with Console = edit stdout, Log = FakeLog.new() { main() }
  expect code == 0
  expect stdout.out.utf8_lossy().lines() == [
    "4 rotations of 24 bits take 15 bytes.",
    "(0.000, 0.000, 0.000, 1.000) comes back as (0.000, 0.000, 0.000, 1.000)",
    "(0.000, 0.000, 0.766, 0.643) comes back as (0.000, 0.000, 0.767, 0.642)",
    "(0.000, 0.000, 0.985, -0.174) comes back as (0.000, 0.000, 0.985, -0.172)",
    "(0.000, 0.000, 0.500, -0.866) comes back as (0.000, 0.000, -0.498, 0.867)",
  ]
}
