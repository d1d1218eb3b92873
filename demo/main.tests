import system { FakeLog, FakeStdout }

test "the meter gets through after each upset" {
  var stdout = FakeStdout.new()
  code = with Console = edit stdout, Log = FakeLog.new() { main() }
  expect code == 0

  printed = stdout.out.utf8_lossy()
  expect printed.lines().filter(line => line.contains("arrived") or line.contains("Refused")) == [
    "  470 bytes arrived in the fallback mode, in 610 ms.",
    "  470 bytes arrived by the maps, in 23 ms.",
    "  Refused: a frame from or for meter 7 was damaged.",
    "  470 bytes arrived by the maps, in 27 ms.",
    "  Refused: a frame from meter 7 names maps that the hub doesn't have.",
    "  470 bytes arrived in the fallback mode, in 610 ms.",
  ]
}
