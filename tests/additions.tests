// Adding bytes to the log that a meter holds.
import mainslink { Meter }
import ./helpers/site { Site, drawn, log_of, month }

test "additions go at the end, and each says how much room is left" {
  var site = Site()
  site.meter.keep(log_of(1, "ab"))
  expect site.meter.add_to_log("cd") == 65_531
  expect site.meter.add_to_log("") == 65_531
  expect site.meter.add_to_log("e") == 65_530
  expect site.collect().outcome == :handed_over(log_of(1, "abcde"))
  site.confirm(log_of(1, "abcde"))
  expect site.collect().outcome == :nothing_new
}

test "a month of entries is collected just like the same log given whole" {
  var built = Site(), whole = Site(), room = 0
  built.meter.keep(log_of(1, ""))
  for entry in month().bytes.chunks(5) { room = built.meter.add_to_log(entry) }
  expect room == 51_435

  (ending, time) = built.collect_timed()
  expect ending.outcome == :handed_over(month()) and time < 3s

  whole.meter.keep(month())
  expect whole.collect_timed() == (ending, time)
}

test "a meter with no log refuses an addition of any size, and doesn't start a log" {
  var site = Site()
  for size in [0, 1, 65_536] { expect site.meter.add_to_log("x".repeat(size)) fails :no_log }

  expect site.collect().outcome == :nothing_new

  site.fetch(log_of(1, "a"))
  site.confirm(log_of(1, "a"))
  expect site.meter.add_to_log("x") fails :no_log

  site.meter.keep(log_of(2, "f"))
  expect site.meter.add_to_log("g") == 65_533
  expect site.collect().outcome == :handed_over(log_of(2, "fg"))
}

test "a log can grow to exactly 65,535 bytes, and an addition that would pass that is refused" {
  var site = Site()
  start = drawn(1, 65_530)
  site.meter.keep(start)
  expect site.meter.add_to_log("uvwxyz") fails :log_too_long
  expect site.meter.log() == start

  expect site.meter.add_to_log("vwxyz") == 0
  expect site.meter.add_to_log("!") fails :log_too_long
  expect site.meter.add_to_log("") == 0
  expect site.collect().outcome == :handed_over(log_of(1, concat([start.bytes, "vwxyz"])))
}

test "adding ignores the limit on commands, and leaves the maps and sounding numbers alone" {
  var site = Site()
  site.meter = Meter(7, room: 3, max_command: 0)
  site.negotiate()
  plan = (try site.meter.plan).encode()
  log = drawn(4_294_967_295, 5000)
  site.meter.keep(log_of(log.number, ""))
  expect site.meter.add_to_log(log.bytes) == 60_535
  expect site.meter.plan?.encode() == plan
  expect site.meter.next_sounding == 1 and site.meter.latest_sounding == 0
  expect site.meter.keep(log_of(2, "next")) fails :has_a_log

  heard = site.line.carry(site.meter.send("1204.5 kWh", site.line.slot))
  expect site.hub.receive(heard) is :reading(reading)
    and reading.bytes == "1204.5 kWh".bytes
    and not reading.is_in_fallback

  ending = site.collect()
  expect ending.outcome == :handed_over(log) and ending.soundings == 0
}
