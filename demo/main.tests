import system { FakeLog, FakeStdout }

test "the meter gets through after each upset" {
  var stdout = FakeStdout.new()
  code = with Console = edit stdout, Log = FakeLog.new() { main() }
  expect code == 0

  printed = stdout.out.utf8_lossy()
  expect printed.lines().filter(line => line.contains("arrived") or line.contains("Refused")) == [
    "  470 bytes arrived in the fallback mode, in 610 ms.",
    "  470 bytes arrived by the maps, in 23 ms.",
    "  Refused: a frame from or for meter 7 was damaged.",
    "  470 bytes arrived by the maps, in 27 ms.",
    "  Refused: a frame from meter 7 names maps that the hub doesn't have.",
    "  470 bytes arrived in the fallback mode, in 610 ms.",
  ]
}

test "each month's log is collected, and then there's nothing new" {
  var stdout = FakeStdout.new()
  _ = with Console = edit stdout, Log = FakeLog.new() { main() }

  printed = stdout.out.utf8_lossy()
  expect printed.lines().last_items(7).filter(line => line.starts_with("  ")) == [
    "  Log 1 has 14100 bytes, and took 7 turns, 1 sounding and 1605 ms.",
    "  The meter has let log 1 go.",
    "  Log 2 has 14100 bytes, and took 18 turns, 1 sounding and 3850 ms.",
    "  The meter has let log 2 go.",
    "  There's nothing new, after 1 turn, 0 soundings and 41 ms.",
  ]
}
