// Both ends on a noisy line, through the package's public names.
import mainslink {
  Appliance, Dimmer, Hub, Line, Meter, Mill, Reading, Recording, Refusal, Symbol, amplitude, slots,
}
import random

fn village(seed: Int) -> Line {
  var line = Line(600, seed)
  line.switch_on(:mill(Mill { khz: 42, decibels: 35 }))
  line.switch_on(:dimmer(Dimmer { slot: 3, decibels: 32 }))
  line
}

fn negotiate(edit hub: Hub, edit meter: Meter, edit line: Line) {
  expect hub.receive(line.carry(meter.sound(line.slot))) == :sounded(meter.address)
  expect meter.receive(line.carry(hub.offer(meter.address, line.slot))) == :maps_changed
}

// Sends a reading, and returns whether it arrived. It's never allowed to arrive changed.
fn delivers(edit hub: Hub, meter: Meter, edit line: Line, bytes: [u8]) -> Bool {
  event = hub.receive(line.carry(meter.send(bytes, line.slot))) catch _ { return false }
  is_in_fallback = meter.plan is none
  expect event == :reading(Reading { meter: meter.address, bytes, is_in_fallback })
  true
}

fn some_bytes(size: Size) -> List<u8> {
  var rng = random.new(size)
  rng.bytes(size)
}

test "negotiated maps carry the longest readings past a mill and a dimmer" {
  var hub = Hub(), meter = Meter(7, room: each(1, 4, 16)), line = village(each(1, 2))
  negotiate(edit hub, edit meter, edit line)
  expect (try meter.plan).maps.size == meter.room
  for _ in 0..4 {
    expect delivers(edit hub, meter, edit line, some_bytes(4095))
  }
}

test "the maps go around the mill's frequency and the dimmer's moments" {
  var hub = Hub(), meter = Meter(7, room: 3), line = village(3)
  negotiate(edit hub, edit meter, edit line)
  plan = try meter.plan
  expect plan.map_for(0).bits(42 - 31) == 0 and plan.map_for(0).bits(5) >= 7
  expect plan.map_for(3).bits(5) == 0 and plan.map_for(11) == plan.map_for(3)
}

// This looks only at the wire and the measurements, and not at the plan or the table of thresholds.
test "points on the wire are ten deviations of the measured noise apart, after the margin" {
  (margin, room, start) = each((u8(0), 16, 0), (u8(3), 3, 5), (u8(6), 2, 11))
  var hub = Hub(margin), meter = Meter(7, room), line = village(10)
  negotiate(edit hub, edit meter, edit line)
  qualities = (try hub.link(7)).survey.qualities
  symbols = meter.send(some_bytes(4095), start).list()
  expect meter.plan is not none and symbols.size > 4 * slots
  for index in 8..symbols.size - slots {
    for carrier, quality in qualities[(start + index) % slots] {
      apart =
        (Int(symbols[index].in_phase[carrier]) - symbols[index + slots].in_phase[carrier]).abs()
      deviation = F64(amplitude) * (10.0.pow(F64(Int(margin) - quality) / 10.0) / 2.0).sqrt()
      expect apart == 0 or F64(apart) >= 10.0 * deviation
    }
  }
}

test "three maps carry most of what sixteen do, and several times what one does" {
  rates = [1, 3, 16].map(room => {
    var hub = Hub(), meter = Meter(7, room), line = village(4)
    negotiate(edit hub, edit meter, edit line)
    meter.plan?.bits_per_cycle() else panic("this line is good enough for a plan")
  })

  expect rates[1] > 3 * rates[0] and rates[1] > rates[2] * 85 / 100
}

test "when a mill starts, readings are refused until the line is sounded again" {
  var hub = Hub(), meter = Meter(7, room: 4), line = village(5)
  negotiate(edit hub, edit meter, edit line)
  line.switch_on(:mill(Mill { khz: 60, decibels: 45 }))
  expect hub.receive(line.carry(meter.send(some_bytes(500)))) fails :damaged(7)
  expect hub.receive(line.carry(meter.send_in_fallback(some_bytes(500)))) is :reading(_)

  expect meter.receive(line.carry(hub.ask_for_sounding(7))) == :sounding_wanted
  negotiate(edit hub, edit meter, edit line)
  expect delivers(edit hub, meter, edit line, some_bytes(500))
}

const new_mill = Appliance.mill(Mill { khz: 63, decibels: 45 })
const mills_carrier = 63 - 31

test "an offer from before the latest sounding is refused, and the current one can be repeated" {
  var hub = Hub(), meter = Meter(7, room: 3), line = Line(600, 1)
  negotiate(edit hub, edit meter, edit line)
  stale = hub.offer(7)
  line.switch_on(new_mill)
  negotiate(edit hub, edit meter, edit line)
  expect (try hub.link(7)).survey.qualities[0][mills_carrier] == -6

  expect meter.receive(line.carry(stale)) fails :stale_offer
  expect meter.plan?.encode() == hub.link(7)?.plan?.encode()
  expect (try meter.plan).map_for(0).bits(mills_carrier) == 0
  expect delivers(edit hub, meter, edit line, "1204.5 kWh")

  for _ in 0..2 {
    expect meter.receive(line.carry(hub.offer(7))) == :maps_changed
  }
}

test "a new offer is stale too, if it arrives while a sounding waits to be sent" {
  var hub = Hub(), meter = Meter(7, room: 3), line = Line(600, 1)
  negotiate(edit hub, edit meter, edit line)
  line.switch_on(new_mill)
  waiting = meter.sound()
  expect meter.receive(line.carry(hub.offer(7))) fails :stale_offer
  expect meter.plan is none and delivers(edit hub, meter, edit line, "1204.5 kWh")

  expect hub.receive(line.carry(waiting)) == :sounded(7)
  expect meter.receive(line.carry(hub.offer(7))) == :maps_changed
  expect (try meter.plan).map_for(0).bits(mills_carrier) == 0
}

test "the hub takes an old sounding, but the meter refuses the offer that answers it" {
  var hub = Hub(), meter = Meter(7, room: 3), line = Line(600, 1)
  stale = line.carry(meter.sound())
  line.switch_on(new_mill)
  negotiate(edit hub, edit meter, edit line)

  expect hub.receive(stale) == :sounded(7)
  expect meter.receive(line.carry(hub.offer(7))) fails :stale_offer
  expect (try meter.plan).map_for(0).bits(mills_carrier) == 0

  negotiate(edit hub, edit meter, edit line)
  expect meter.plan is not none and delivers(edit hub, meter, edit line, some_bytes(470))
}

test "a meter that keeps its next number across a power cut refuses an offer from before it" {
  var hub = Hub(), meter = Meter(7, room: 3), line = Line(600, 1)
  negotiate(edit hub, edit meter, edit line)
  stale = hub.offer(7)
  expect meter.next_sounding == 1

  meter = Meter(7, room: 3, first_sounding: 1)
  expect meter.receive(line.carry(stale)) fails :stale_offer
  negotiate(edit hub, edit meter, edit line)
  expect meter.receive(line.carry(stale)) fails :stale_offer
  expect meter.plan is not none
}

test "a meter that hasn't sounded takes no maps, even with the number that it will use first" {
  var hub = Hub(), meter = Meter(7, room: 3), line = Line(600, 1)
  negotiate(edit hub, edit meter, edit line)
  meter = Meter(7, room: 3)
  expect meter.receive(line.carry(hub.offer(7))) fails :stale_offer
}

test "sounding numbers go from 65,535 to 0" {
  var hub = Hub(), meter = Meter(7, room: 3, first_sounding: 65_535), line = Line(600, 1)
  negotiate(edit hub, edit meter, edit line)
  stale = hub.offer(7)
  expect meter.next_sounding == 0

  negotiate(edit hub, edit meter, edit line)
  expect meter.receive(line.carry(stale)) fails :stale_offer
  expect meter.plan is not none
}

test "a sounding's number takes no time on the wire" {
  (room, offer_symbols) = each((1, 64), (3, 128), (16, 544))
  var hub = Hub(), meter = Meter(7, room, first_sounding: 65_535), line = Line(600, 1)
  expect hub.offer(7).count() == 16
  negotiate(edit hub, edit meter, edit line)
  expect meter.plan?.maps.size == room and hub.offer(7).count() == offer_symbols
  expect meter.sound().count() == 528
}

test "an offer with no maps is never stale" {
  var hub = Hub(), meter = Meter(7, room: 3), line = Line(600, 1)
  has_sounded = each(true, false)
  if has_sounded { negotiate(edit hub, edit meter, edit line) }
  hub = Hub()
  expect meter.receive(line.carry(hub.offer(7))) == :maps_changed
  expect meter.plan is none and delivers(edit hub, meter, edit line, "1204.5 kWh")
}

// The proof that a meter's plan is safe stops here, since the two copies have one number.
test "if a sounding is sent twice, a stale offer overloads a carrier until the hub offers again" {
  var hub = Hub(), meter = Meter(7, room: 3), line = Line(600, 1)
  sent_twice = meter.sound()
  expect hub.receive(line.carry(sent_twice)) == :sounded(7)
  stale = hub.offer(7)
  line.switch_on(new_mill)
  expect hub.receive(line.carry(sent_twice)) == :sounded(7)

  expect meter.receive(line.carry(stale)) == :maps_changed
  expect (try meter.plan).map_for(0).bits(mills_carrier) == 8
  expect hub.receive(line.carry(meter.send("1204.5 kWh"))) fails :unknown_map(7)

  expect meter.receive(line.carry(hub.offer(7))) == :maps_changed
  expect (try meter.plan).map_for(0).bits(mills_carrier) == 0
  expect delivers(edit hub, meter, edit line, "1204.5 kWh")
}

test "a stale offer that shares the name of a slower plan makes long readings look cut short" {
  var hub = Hub(), meter = Meter(7, room: 3), line = Line(600, seed: 4191)
  sent_twice = meter.sound()
  _ = hub.receive(line.carry(sent_twice))
  stale = hub.offer(7)
  line.switch_on(new_mill)
  _ = hub.receive(line.carry(sent_twice))
  expect meter.receive(line.carry(stale)) == :maps_changed
  expect hub.link(7)?.plan?.name() == meter.plan?.name()
  expect hub.receive(line.carry(meter.send(some_bytes(470)))) fails :cut_short(7)

  negotiate(edit hub, edit meter, edit line)
  expect delivers(edit hub, meter, edit line, some_bytes(470))
}

fn negotiated_past_a_dimmer(seed: Int) -> (Hub, Meter) {
  var hub = Hub(), meter = Meter(7, room: 3), line = Line(100, seed)
  line.switch_on(:dimmer(Dimmer { slot: 3, decibels: 32 }))
  negotiate(edit hub, edit meter, edit line)
  (hub, meter)
}

// Returns a hub and a meter whose plans differ, but have the same name.
fn namesakes() -> (Hub, Meter) {
  (hubs_seed, meters_seed) = each((115, 126), (193, 58), (146, 225))
  (hub, meter) = (negotiated_past_a_dimmer(hubs_seed).0, negotiated_past_a_dimmer(meters_seed).1)
  expect hub.link(7)?.plan?.name() == meter.plan?.name()
  expect hub.link(7)?.plan?.encode() != meter.plan?.encode()
  (hub, meter)
}

test "a reading by a namesake of the hub's plan is refused, however short it is" {
  var (hub, meter) = namesakes()
  expect hub.receive(meter.send("1204.5 kWh")) fails :damaged(7)
  expect hub.receive(meter.send(some_bytes(4095))) fails :damaged(7)
  for start in 0..slots {
    for size in [0, 1, 10, 76, 77, 300] {
      expect hub.receive(meter.send(some_bytes(size), start)) fails :damaged(7)
    }
  }
}

test "the margin absorbs noise that grows after the sounding" {
  // The second line is about 6 dB worse at the top of the band.
  (margin, survives) = each((u8(0), false), (u8(7), true))
  var hub = Hub(margin), meter = Meter(7, room: 4), before = Line(600, 6), after = Line(850, 6)
  negotiate(edit hub, edit meter, edit before)
  expect delivers(edit hub, meter, edit after, some_bytes(4095)) == survives
}

test "a line that's too poor for any map stays in the fallback mode" {
  var hub = Hub(), meter = Meter(7, room: 4), line = Line(1250, seed: 7)
  for slot in 0..8 { line.switch_on(:dimmer(Dimmer { slot, decibels: 28 })) }
  negotiate(edit hub, edit meter, edit line)
  expect meter.plan is none and delivers(edit hub, meter, edit line, "1204.5 kWh")
}

test "three loud dimmers don't stop the fallback mode on a line that maps can use" {
  var hub = Hub(), meter = Meter(7, room: 4), line = Line(1200, seed: each(1, 2, 3))
  for slot in [1, 3, 5] { line.switch_on(:dimmer(Dimmer { slot, decibels: 50 })) }
  expect delivers(edit hub, meter, edit line, some_bytes(470))
  negotiate(edit hub, edit meter, edit line)
  expect meter.plan is not none and delivers(edit hub, meter, edit line, some_bytes(470))
}

test "a meter's slots needn't line up with the hub's mains" {
  // This meter's slot 0 is the line's slot 5, as on another phase.
  var hub = Hub(), meter = Meter(7, room: 4), line = village(8)
  line.wait_for(5)
  _ = hub.receive(Recording { symbols: meter.sound(0).map(symbol => line.pass(symbol)) })
  _ = meter.receive(line.carry(hub.offer(7)))
  line.wait_for(7)
  heard = Recording { symbols: meter.send(some_bytes(2000), 2).map(symbol => line.pass(symbol)) }
  expect hub.receive(heard) is :reading(reading) and not reading.is_in_fallback
}

// A driver for a modem that's unplugged partway through a frame.
data Unplugged {}
data Driver { heard: Recording, symbols_left: Int }

Driver is Iterator {
  fn next(edit self) -> Symbol? fails Unplugged {
    if @symbols_left == 0 { fail Unplugged {} }
    @symbols_left -= 1
    @heard.next()
  }
}

test "a driver's own failure reaches the caller, and changes nothing" {
  var hub = Hub(), meter = Meter(7, room: 4), line = village(9)
  driver = Driver { heard: line.carry(meter.sound()), symbols_left: each(0, 12, 300) }
  expect hub.receive(driver) fails Unplugged {}
  expect hub.link(7) is none
}

test "a driver that fails partway through an offer leaves the meter's plan whole" {
  var hub = Hub(), meter = Meter(7, room: 4), line = village(9)
  negotiate(edit hub, edit meter, edit line)
  driver = Driver { heard: line.carry(Hub().offer(7)), symbols_left: each(0, 8, 15) }
  expect meter.receive(driver) fails Unplugged {}
  expect (try meter.plan).encode() == hub.link(7)?.plan?.encode()
}

test "a smaller meter in another's place refuses its plan from the header, until it sounds" {
  var hub = Hub(), larger = Meter(7, room: 4), smaller = Meter(7, room: 2), line = village(9)
  negotiate(edit hub, edit larger, edit line)
  driver = Driver { heard: line.carry(hub.offer(7)), symbols_left: 8 }
  expect smaller.receive(driver) fails Refusal.too_many_maps
  expect delivers(edit hub, smaller, edit line, "1204.5 kWh")

  negotiate(edit hub, edit smaller, edit line)
  expect smaller.plan?.maps.size == 2
}

test "a command that's over a meter's limit is refused from its header" {
  hub = Hub()
  var meter = Meter(7, room: 3, max_command: 16), line = Line(600, 1)
  expect meter.receive(line.carry(hub.send(7, some_bytes(16)))) == :command(some_bytes(16))

  too_long = line.carry(hub.send(7, some_bytes(17)))
  expect meter.receive(too_long) fails :command_too_long
  expect meter.receive(Recording { symbols: too_long.symbols[..8] }) fails :command_too_long
  expect meter.receive(Driver { heard: too_long, symbols_left: 8 }) fails Refusal.command_too_long
  expect meter.receive(line.carry(hub.send(8, some_bytes(4095)))) fails :not_for_us
}

test "a meter that was given no limit takes the longest command" {
  var meter = Meter(7, room: 3), line = Line(600, 1)
  expect meter.receive(line.carry(Hub().send(7, some_bytes(4095)))) == :command(some_bytes(4095))
}

test "a limit of 0 only stops commands that aren't empty" {
  var hub = Hub(), meter = Meter(7, room: 3, max_command: 0), line = Line(600, 1)
  expect meter.receive(line.carry(hub.send(7, []))) == :command([])
  expect meter.receive(line.carry(hub.send(7, [1]))) fails :command_too_long

  expect meter.receive(line.carry(hub.ask_for_sounding(7))) == :sounding_wanted
  negotiate(edit hub, edit meter, edit line)
  expect meter.plan is not none and delivers(edit hub, meter, edit line, some_bytes(470))
}
