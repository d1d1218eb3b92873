// Entries that are added between a log's handover and its receipt.
import random
import ./site { Site, log_of }

test "a log that's confirmed daily never fills, though an entry always comes before the receipt" {
  var site = Site(), rng = random.new(1), stored = List<u8>()
  entries = List.filled_by(140 * 96, _ => rng.bytes(5))
  site.negotiate()
  site.meter.keep(log_of(1, ""))
  for day in 1..=140 {
    todays = entries[96 * (day - 1)..96 * day]
    for entry in todays[..95] { _ = site.meter.add_to_log(entry) }
    :handed_over(log) = site.collect().outcome else panic("nothing was lost")
    expect log.number == day and log.bytes.size == if day == 1 { 475 } else { 480 }
    stored.extend(log.bytes)

    _ = site.meter.add_to_log(todays[95])
    _ = site.meter.receive(site.line.carry(site.hub.confirm(7, log, site.line.slot)))
  }

  added = entries.flat_map(entry => entry)
  expect stored == added[..67_195]
  expect site.meter.log() == log_of(141, added[67_195..])
}
