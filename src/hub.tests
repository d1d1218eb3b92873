import random
import ../tests/helpers/site { Site }
import ./band { carriers, slots }
import ./meter { Meter }
import ./signal { Recording }
import ./tone_map { ToneMap }

// These tests hand frames straight over, as a line with no noise would.
fn negotiated() -> (Hub, Meter) {
  var site = Site.noiseless(room: 4)
  site.negotiate()
  (site.hub, site.meter)
}

test "a fallback reading needs no introduction" {
  var hub = Hub()
  expect hub.receive(Meter(7, room: 4).send("12.5"))
    == :reading(Reading { meter: 7, bytes: "12.5".bytes, is_in_fallback: true })
  expect hub.link(7) is none
}

test "after a sounding and an offer, readings go by the plan" {
  var (hub, meter) = negotiated()
  expect meter.plan?.bits_per_cycle() == 16 * 64 * 10
  expect hub.link(7)?.room == 4 and hub.link(7)?.margin == 3
  expect hub.receive(meter.send("12.5", start: each(0, 9)))
    == :reading(Reading { meter: 7, bytes: "12.5".bytes, is_in_fallback: false })
}

test "a frame that names an unknown map is refused" {
  var (hub, meter) = negotiated()
  other_plan = Frozen.of(Plan.fit([ToneMap.of([2; carriers]); slots], 1))
  expect hub.receive(frame.by_plan(7, :reading, "12.5", 0, other_plan)) fails :unknown_map(7)

  // One meter's plan isn't another's.
  expect hub.receive(frame.by_plan(8, :reading, "12.5", 0, try meter.plan)) fails :unknown_map(8)
}

test "a hub that has forgotten a plan refuses it, and its offer puts the meter in the fallback mode" {
  var (hub, meter) = negotiated()
  hub.forget(7)
  expect hub.receive(meter.send("12.5")) fails :unknown_map(7)
  expect meter.receive(hub.offer(7)) == :maps_changed
  expect hub.receive(meter.send("12.5")) is :reading(Reading { is_in_fallback: true, .. })
}

test "a sounding that's cut short, or has an impossible room, changes nothing" {
  var hub = Hub(), meter = Meter(7, room: 4)
  symbols = meter.sound().list()
  expect hub.receive(Recording { symbols: symbols[..symbols.size - 1] }) fails :cut_short(7)
  payloads: List<List<u8>> = [[], [4], [4, 4], [0, 0, 0], [17, 0, 0], [4, 0, 0, 0]]
  for payload in payloads {
    expect hub.receive(frame.in_fallback(7, :sounding, payload, 0)) fails :malformed(7)
  }

  expect hub.link(7) is none
}

test "the hub's frames reach a meter, and its own echo is ignored" {
  var hub = Hub(), meter = Meter(7, room: 4)
  expect meter.receive(hub.send(7, "read")) == :command("read".bytes)
  expect meter.receive(hub.ask_for_sounding(7)) == :sounding_wanted
  expect hub.receive(hub.offer(7)) fails :not_for_us
  expect hub.send(7, [0; 4096]) fails TooLong { size: 4096 }
}

test "a frame that a different plan of the same name garbles fails the checksum" {
  var (hub, meter) = negotiated()
  var rng = random.new(1)
  var bytes = (try meter.plan).encode()
  loop {
    bytes[slots + rng.below(32)] = u8(0x11 * rng.between(9, 10))
    namesake = try Plan.decode(bytes)
    if namesake.name() == meter.plan?.name() and namesake.bits_per_cycle() < 16 * 64 * 10 {
      sent = frame.by_plan(7, :reading, [5; 300], 0, Frozen.of(namesake))
      expect hub.receive(sent) fails :damaged(7)
      return
    }
  }
}

// Returns a plan of the same name that differs on a few carriers of its first map, from this byte.
fn namesake_of(plan: Plan, first: Int, edit rng: random.Rng) -> Plan {
  var bytes = plan.encode()
  loop {
    bytes[slots + first + rng.below(4)] = u8(rng.between(0, 10) + 16 * rng.between(0, 10))
    other = Plan.decode(bytes) else panic("no carrier has more than ten bits")
    if other.name() == plan.name() and other != plan { return other }
  }
}

type FirstByte = Int where 0 <= it <= 28
type Short = List<u8> where it.size <= 100

test "only the hub's own plan can carry a reading" (
  first: FirstByte,
  seed: Int,
  reading: Short,
  start: Slot,
) {
  var (hub, meter) = negotiated()
  var rng = random.new(seed)
  expect hub.receive(meter.send(reading, start)) is :reading(_)

  namesake = Frozen.of(namesake_of(try meter.plan, first, edit rng))
  expect hub.receive(frame.by_plan(7, :reading, reading, start, namesake)) fails :damaged(7)
}
