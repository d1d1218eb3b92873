// The lines on which the fallback mode gets through.
import mainslink { Dimmer }
import ./helpers/site { Site, drawn_bytes }

test "a line that's too poor for any map stays in the fallback mode" {
  var site = Site.quiet(1250, seed: 7, room: 4)
  for slot in 0..8 { site.line.switch_on(:dimmer(Dimmer { slot, decibels: 28 })) }
  site.negotiate()
  expect site.meter.plan is none and site.delivers("1204.5 kWh")
}

test "three loud dimmers don't stop the fallback mode on a line that maps can use" {
  var site = Site.quiet(1200, seed: each(1, 2, 3), room: 4)
  for slot in [1, 3, 5] { site.line.switch_on(:dimmer(Dimmer { slot, decibels: 50 })) }
  expect site.delivers(drawn_bytes(470))
  site.negotiate()
  expect site.meter.plan is not none and site.delivers(drawn_bytes(470))
}

test "dimmers that spare one slot in eight stop no reading at 1,000 m, and every one at 2,000 m" {
  (metres, arrives) = each((u16(1000), true), (u16(2000), false))
  var site = Site.quiet(metres)
  for slot in 1..=6 { site.line.switch_on(:dimmer(Dimmer { slot, decibels: 40 })) }
  for seed in 0..100 { expect site.delivers(drawn_bytes(470, seed)) == arrives }
}
