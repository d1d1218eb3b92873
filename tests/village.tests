// Both ends on a noisy line, through the package's public names.
import mainslink {
  Appliance, Dimmer, Hub, Line, Meter, Mill, Reading, Recording, Refusal, Symbol, amplitude, slots,
}
import ./site { Site, drawn_bytes }

test "negotiated maps carry the longest readings past a mill and a dimmer" {
  var site = Site(seed: each(1, 2), room: each(1, 4, 16))
  site.negotiate()
  expect (try site.meter.plan).maps.size == site.meter.room
  for _ in 0..4 { expect site.delivers(drawn_bytes(4095)) }
}

test "the maps go around the mill's frequency and the dimmer's moments" {
  var site = Site(seed: 3)
  site.negotiate()
  plan = try site.meter.plan
  expect plan.map_for(0).bits(42 - 31) == 0 and plan.map_for(0).bits(5) >= 7
  expect plan.map_for(3).bits(5) == 0 and plan.map_for(11) == plan.map_for(3)
}

// This looks only at the wire and the measurements, and not at the plan or the table of thresholds.
test "points on the wire are ten deviations of the measured noise apart, after the margin" {
  (margin, room, start) = each((u8(0), 16, 0), (u8(3), 3, 5), (u8(6), 2, 11))
  var site = Site(seed: 10, room: room, margin: margin)
  site.negotiate()
  qualities = (try site.hub.link(7)).survey.qualities
  symbols = site.meter.send(drawn_bytes(4095), start).list()
  expect site.meter.plan is not none and symbols.size > 4 * slots
  for index in 8..symbols.size - slots {
    for carrier, quality in qualities[(start + index) % slots] {
      apart =
        (Int(symbols[index].in_phase[carrier]) - symbols[index + slots].in_phase[carrier]).abs()
      deviation = F64(amplitude) * (10.0.pow(F64(Int(margin) - quality) / 10.0) / 2.0).sqrt()
      expect apart == 0 or F64(apart) >= 10.0 * deviation
    }
  }
}

test "three maps carry most of what sixteen do, and several times what one does" {
  rates = [1, 3, 16].map(room => {
    var site = Site(seed: 4, room: room)
    site.negotiate()
    site.meter.plan?.bits_per_cycle() else panic("this line is good enough for a plan")
  })

  expect rates[1] > 3 * rates[0] and rates[1] > rates[2] * 85 / 100
}

test "when a mill starts, readings are refused until the line is sounded again" {
  var site = Site(seed: 5, room: 4)
  site.negotiate()
  site.line.switch_on(:mill(Mill { khz: 60, decibels: 45 }))
  expect site.hub.receive(site.line.carry(site.meter.send(drawn_bytes(500)))) fails :damaged(7)
  expect site.hub.receive(site.line.carry(site.meter.send_in_fallback(drawn_bytes(500))))
    is :reading(_)

  expect site.meter.receive(site.line.carry(site.hub.ask_for_sounding(7))) == :sounding_wanted
  site.negotiate()
  expect site.delivers(drawn_bytes(500))
}

const new_mill = Appliance.mill(Mill { khz: 63, decibels: 45 })
const mills_carrier = 63 - 31

test "an offer from before the latest sounding is refused, and the current one can be repeated" {
  var site = Site.quiet()
  site.negotiate()
  stale = site.hub.offer(7)
  site.line.switch_on(new_mill)
  site.negotiate()
  expect (try site.hub.link(7)).survey.qualities[0][mills_carrier] == -6

  expect site.meter.receive(site.line.carry(stale)) fails :stale_offer
  expect site.meter.plan?.encode() == site.hub.link(7)?.plan?.encode()
  expect (try site.meter.plan).map_for(0).bits(mills_carrier) == 0
  expect site.delivers("1204.5 kWh")

  for _ in 0..2 {
    expect site.meter.receive(site.line.carry(site.hub.offer(7))) == :maps_changed
  }
}

test "a new offer is stale too, if it arrives while a sounding waits to be sent" {
  var site = Site.quiet()
  site.negotiate()
  site.line.switch_on(new_mill)
  waiting = site.meter.sound()
  expect site.meter.receive(site.line.carry(site.hub.offer(7))) fails :stale_offer
  expect site.meter.plan is none and site.delivers("1204.5 kWh")

  expect site.hub.receive(site.line.carry(waiting)) == :sounded(7)
  expect site.meter.receive(site.line.carry(site.hub.offer(7))) == :maps_changed
  expect (try site.meter.plan).map_for(0).bits(mills_carrier) == 0
}

test "the hub takes an old sounding, but the meter refuses the offer that answers it" {
  var site = Site.quiet()
  stale = site.line.carry(site.meter.sound())
  site.line.switch_on(new_mill)
  site.negotiate()

  expect site.hub.receive(stale) == :sounded(7)
  expect site.meter.receive(site.line.carry(site.hub.offer(7))) fails :stale_offer
  expect (try site.meter.plan).map_for(0).bits(mills_carrier) == 0

  site.negotiate()
  expect site.meter.plan is not none and site.delivers(drawn_bytes(470))
}

test "a meter that keeps its next number across a power cut refuses an offer from before it" {
  var site = Site.quiet()
  site.negotiate()
  stale = site.hub.offer(7)
  expect site.meter.next_sounding == 1

  site.restart_meter()
  expect site.meter.receive(site.line.carry(stale)) fails :stale_offer
  site.negotiate()
  expect site.meter.receive(site.line.carry(stale)) fails :stale_offer
  expect site.meter.plan is not none
}

test "a meter that hasn't sounded takes no maps, even with the number that it will use first" {
  var site = Site.quiet()
  site.negotiate()
  site.meter = Meter(7, room: 3)
  expect site.meter.receive(site.line.carry(site.hub.offer(7))) fails :stale_offer
}

test "sounding numbers go from 65,535 to 0" {
  var site = Site.quiet()
  site.meter = Meter(7, room: 3, first_sounding: 65_535)
  site.negotiate()
  stale = site.hub.offer(7)
  expect site.meter.next_sounding == 0

  site.negotiate()
  expect site.meter.receive(site.line.carry(stale)) fails :stale_offer
  expect site.meter.plan is not none
}

test "a sounding's number takes no time on the wire" {
  (room, offer_symbols) = each((1, 64), (3, 128), (16, 544))
  var site = Site.quiet()
  site.meter = Meter(7, room, first_sounding: 65_535)
  expect site.hub.offer(7).count() == 16
  site.negotiate()
  expect site.meter.plan?.maps.size == room and site.hub.offer(7).count() == offer_symbols
  expect site.meter.sound().count() == 528
}

test "an offer with no maps is never stale" {
  var site = Site.quiet()
  has_sounded = each(true, false)
  if has_sounded { site.negotiate() }
  site.hub = Hub()
  expect site.meter.receive(site.line.carry(site.hub.offer(7))) == :maps_changed
  expect site.meter.plan is none and site.delivers("1204.5 kWh")
}

// The proof that a meter's plan is safe stops here, since the two copies have one number.
test "if a sounding is sent twice, a stale offer overloads a carrier until the hub offers again" {
  var site = Site.quiet()
  sent_twice = site.meter.sound()
  expect site.hub.receive(site.line.carry(sent_twice)) == :sounded(7)
  stale = site.hub.offer(7)
  site.line.switch_on(new_mill)
  expect site.hub.receive(site.line.carry(sent_twice)) == :sounded(7)

  expect site.meter.receive(site.line.carry(stale)) == :maps_changed
  expect (try site.meter.plan).map_for(0).bits(mills_carrier) == 8
  expect site.hub.receive(site.line.carry(site.meter.send("1204.5 kWh"))) fails :unknown_map(7)

  expect site.meter.receive(site.line.carry(site.hub.offer(7))) == :maps_changed
  expect (try site.meter.plan).map_for(0).bits(mills_carrier) == 0
  expect site.delivers("1204.5 kWh")
}

test "a stale offer that shares the name of a slower plan makes long readings look cut short" {
  var site = Site.quiet(seed: 4191)
  sent_twice = site.meter.sound()
  _ = site.hub.receive(site.line.carry(sent_twice))
  stale = site.hub.offer(7)
  site.line.switch_on(new_mill)
  _ = site.hub.receive(site.line.carry(sent_twice))
  expect site.meter.receive(site.line.carry(stale)) == :maps_changed
  expect site.hub.link(7)?.plan?.name() == site.meter.plan?.name()
  expect site.hub.receive(site.line.carry(site.meter.send(drawn_bytes(470)))) fails :cut_short(7)

  site.negotiate()
  expect site.delivers(drawn_bytes(470))
}

fn negotiated_past_a_dimmer(seed: Int) -> Site {
  var site = Site.quiet(100, seed)
  site.line.switch_on(:dimmer(Dimmer { slot: 3, decibels: 32 }))
  site.negotiate()
  site
}

// Returns a site whose two ends have plans that differ, but have the same name.
fn namesakes() -> Site {
  (hubs_seed, meters_seed) = each((115, 126), (193, 58), (146, 225))
  var site = negotiated_past_a_dimmer(hubs_seed)
  site.meter = negotiated_past_a_dimmer(meters_seed).meter
  expect site.hub.link(7)?.plan?.name() == site.meter.plan?.name()
  expect site.hub.link(7)?.plan?.encode() != site.meter.plan?.encode()
  site
}

test "a reading by a namesake of the hub's plan is refused, however short it is" {
  var site = namesakes()
  expect site.hub.receive(site.meter.send("1204.5 kWh")) fails :damaged(7)
  expect site.hub.receive(site.meter.send(drawn_bytes(4095))) fails :damaged(7)
  for start in 0..slots {
    for size in [0, 1, 10, 76, 77, 300] {
      expect site.hub.receive(site.meter.send(drawn_bytes(size), start)) fails :damaged(7)
    }
  }
}

test "the margin absorbs noise that grows after the sounding" {
  // The second line is about 6 dB worse at the top of the band.
  (margin, survives) = each((u8(0), false), (u8(7), true))
  var site = Site.quiet(600, seed: 6, room: 4, margin: margin)
  site.negotiate()
  site.line = Line(850, seed: 6)
  expect site.delivers(drawn_bytes(4095)) == survives
}

test "a line that's too poor for any map stays in the fallback mode" {
  var site = Site.quiet(1250, seed: 7, room: 4)
  for slot in 0..8 { site.line.switch_on(:dimmer(Dimmer { slot, decibels: 28 })) }
  site.negotiate()
  expect site.meter.plan is none and site.delivers("1204.5 kWh")
}

test "three loud dimmers don't stop the fallback mode on a line that maps can use" {
  var site = Site.quiet(1200, seed: each(1, 2, 3), room: 4)
  for slot in [1, 3, 5] { site.line.switch_on(:dimmer(Dimmer { slot, decibels: 50 })) }
  expect site.delivers(drawn_bytes(470))
  site.negotiate()
  expect site.meter.plan is not none and site.delivers(drawn_bytes(470))
}

test "a meter's slots needn't line up with the hub's mains" {
  // This meter's slot 0 is the line's slot 5, as on another phase.
  var site = Site(seed: 8, room: 4)
  site.line.wait_for(5)
  _ = site.hub.receive(Recording {
    symbols: site.meter.sound(0).map(symbol => site.line.pass(symbol)),
  })

  _ = site.meter.receive(site.line.carry(site.hub.offer(7)))
  site.line.wait_for(7)
  heard = Recording {
    symbols: site.meter.send(drawn_bytes(2000), 2).map(symbol => site.line.pass(symbol)),
  }

  expect site.hub.receive(heard) is :reading(reading) and not reading.is_in_fallback
}

// A driver for a modem that's unplugged partway through a frame.
data Unplugged {}
data Driver { heard: Recording, symbols_left: Int }

Driver is Iterator {
  fn next(edit self) -> Symbol? fails Unplugged {
    if @symbols_left == 0 { fail Unplugged {} }
    @symbols_left -= 1
    @heard.next()
  }
}

test "a driver's own failure reaches the caller, and changes nothing" {
  var site = Site(seed: 9, room: 4)
  driver = Driver { heard: site.line.carry(site.meter.sound()), symbols_left: each(0, 12, 300) }
  expect site.hub.receive(driver) fails Unplugged {}
  expect site.hub.link(7) is none
}

test "a driver that fails partway through an offer leaves the meter's plan whole" {
  var site = Site(seed: 9, room: 4)
  site.negotiate()
  driver = Driver { heard: site.line.carry(Hub().offer(7)), symbols_left: each(0, 8, 15) }
  expect site.meter.receive(driver) fails Unplugged {}
  expect (try site.meter.plan).encode() == site.hub.link(7)?.plan?.encode()
}

test "a smaller meter in another's place refuses its plan from the header, until it sounds" {
  var site = Site(seed: 9, room: 4)
  site.negotiate()
  site.meter = Meter(7, room: 2)
  driver = Driver { heard: site.line.carry(site.hub.offer(7)), symbols_left: 8 }
  expect site.meter.receive(driver) fails Refusal.too_many_maps
  expect site.delivers("1204.5 kWh")

  site.negotiate()
  expect site.meter.plan?.maps.size == 2
}

test "a command that's over a meter's limit is refused from its header" {
  var site = Site.quiet()
  site.meter = Meter(7, room: 3, max_command: 16)
  expect site.meter.receive(site.line.carry(site.hub.send(7, drawn_bytes(16))))
    == :command(drawn_bytes(16))

  too_long = site.line.carry(site.hub.send(7, drawn_bytes(17)))
  expect site.meter.receive(too_long) fails :command_too_long
  expect site.meter.receive(Recording { symbols: too_long.symbols[..8] }) fails :command_too_long
  expect site.meter.receive(Driver {
    heard: too_long,
    symbols_left: 8,
  }) fails Refusal.command_too_long

  expect site.meter.receive(site.line.carry(site.hub.send(8, drawn_bytes(4095)))) fails :not_for_us
}

test "a meter that was given no limit takes the longest command" {
  var site = Site.quiet()
  longest = drawn_bytes(4095)
  expect site.meter.receive(site.line.carry(site.hub.send(7, longest))) == :command(longest)
}

test "a limit of 0 only stops commands that aren't empty" {
  var site = Site.quiet()
  site.meter = Meter(7, room: 3, max_command: 0)
  expect site.meter.receive(site.line.carry(site.hub.send(7, []))) == :command([])
  expect site.meter.receive(site.line.carry(site.hub.send(7, [1]))) fails :command_too_long

  expect site.meter.receive(site.line.carry(site.hub.ask_for_sounding(7))) == :sounding_wanted
  site.negotiate()
  expect site.meter.plan is not none and site.delivers(drawn_bytes(470))
}
