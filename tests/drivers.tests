// A modem's driver in place of a recording, and how much of a frame each end reads from it.
import mainslink { Hub, Meter, Refusal }
import ./helpers/driver { Driver, Unplugged }
import ./helpers/site { Site }

test "a driver's own failure reaches the caller, and changes nothing" {
  var site = Site(seed: 9, room: 4)
  driver = Driver { heard: site.line.carry(site.meter.sound()), symbols_left: each(0, 12, 300) }
  expect site.hub.receive(driver) fails Unplugged {}
  expect site.hub.link(7) is none
}

test "a driver that fails partway through an offer leaves the meter's plan whole" {
  var site = Site(seed: 9, room: 4)
  site.negotiate()
  driver = Driver { heard: site.line.carry(Hub().offer(7)), symbols_left: each(0, 8, 15) }
  expect site.meter.receive(driver) fails Unplugged {}
  expect (try site.meter.plan).encode() == site.hub.link(7)?.plan?.encode()
}

test "a smaller meter in another's place refuses its plan from the header, until it sounds" {
  var site = Site(seed: 9, room: 4)
  site.negotiate()
  site.meter = Meter(7, room: 2)
  driver = Driver { heard: site.line.carry(site.hub.offer(7)), symbols_left: 8 }
  expect site.meter.receive(driver) fails Refusal.too_many_maps
  expect site.delivers("1204.5 kWh")

  site.negotiate()
  expect site.meter.plan?.maps.size == 2
}
