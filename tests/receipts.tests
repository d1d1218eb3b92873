// Confirming logs, and the receipts that let a meter drop them.
import mainslink { Ending, Hub, Meter, NotHandedOver }
import ./helpers/site { Site, drawn, month }

test "a log is handed over until it's confirmed, and a lost receipt is sent again" {
  var site = Site()
  site.fetch(month())
  expect site.meter.log() == month()
  expect site.meter.keep(drawn(2, 470)) fails :has_a_log
  expect site.collect() == Ending { outcome: :handed_over(month()), turns: 1, soundings: 0 }
  expect site.hub.confirm(7, drawn(2, 470)) fails NotHandedOver { meter: 7 }

  kept = site.hub.confirm(7, month())
  expect site.collect() == Ending { outcome: :nothing_new, turns: 3, soundings: 0 }
  expect site.meter.log() is none

  namesake = drawn(1, 14_100, seed: 2)
  site.meter.keep(namesake)
  expect site.meter.receive(site.line.carry(kept)) fails :stale_receipt
  expect site.meter.log() == namesake and site.collect().outcome == :handed_over(namesake)
}

test "recorded answers don't bring back an earlier log, and an empty log isn't nothing" {
  var site = Site()
  site.fetch(drawn(1, 12))
  site.confirm(drawn(1, 12))
  recorded = site.answers
  site.fetch(drawn(2, 12))
  site.confirm(drawn(2, 12))

  site.substitutes = recorded
  expect site.collect().outcome == :nothing_new and site.substitutes.is_empty()

  site.fetch(drawn(4_294_967_295, 0))
  site.confirm(drawn(4_294_967_295, 0))
  expect site.meter.keep(drawn(3, 65_536)) fails :log_too_long
}

test "only the last log that was handed over from that meter can be confirmed" {
  var site = Site()
  (first, second) = (drawn(1, 12), drawn(1, 12, seed: 2))
  expect site.hub.confirm(7, first) fails NotHandedOver { meter: 7 }
  site.fetch(first)
  expect site.hub.confirm(8, first) fails NotHandedOver { meter: 8 }
  expect site.hub.confirm(7, each(second, drawn(2, 12), drawn(1, 65_536))) fails _

  site.meter = Meter(7, room: 3)
  site.fetch(second)
  expect site.hub.confirm(7, first) fails NotHandedOver { meter: 7 }
  _ = site.hub.confirm(7, second)
  site.confirm(second)
}

test "a hub that has restarted or forgotten the meter hands a confirmed log over again" {
  var site = Site()
  site.fetch(drawn(1, 12))
  _ = site.hub.confirm(7, drawn(1, 12))
  if each(true, false) { site.hub.forget(7) } else { site.hub = Hub() }
  expect site.hub.confirm(7, drawn(1, 12)) fails NotHandedOver { meter: 7 }
  expect site.collect().outcome == :handed_over(drawn(1, 12))
}

test "a log that's confirmed during a collection isn't handed over by it" {
  var site = Site()
  site.fetch(drawn(1, 12))
  site.hub.collect(7)
  expect site.take_turn() is none
  _ = site.hub.confirm(7, drawn(1, 12))
  expect site.finish().outcome == :nothing_new and site.meter.log() is none
}

test "a log that the meter is given as soon as it lets one go comes in the same collection" {
  var site = Site()
  site.fetch(drawn(1, 12))
  _ = site.hub.confirm(7, drawn(1, 12))
  site.hub.collect(7)
  expect site.take_turn() is none and site.take_turn() is none
  site.meter.keep(drawn(2, 470))
  expect site.finish().outcome == :handed_over(drawn(2, 470))
}
