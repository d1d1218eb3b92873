// A reading arrives as it was sent, or is refused.
import mainslink { Dimmer, Recording, Symbol, slots }
import random
import ./helpers/seals { Layout, Seal, sealed }
import ./helpers/site { Site, drawn_bytes }

// Plans that share a name.

fn negotiated_past_a_dimmer(seed: Int) -> Site {
  var site = Site.quiet(100, seed)
  site.line.switch_on(:dimmer(Dimmer { slot: 3, decibels: 32 }))
  site.negotiate()
  site
}

// Returns a site whose two ends have plans that differ, but have the same name.
fn namesakes() -> Site {
  (hubs_seed, meters_seed) = each((115, 126), (193, 58), (146, 225))
  var site = negotiated_past_a_dimmer(hubs_seed)
  site.meter = negotiated_past_a_dimmer(meters_seed).meter
  expect site.hub.link(7)?.plan?.name() == site.meter.plan?.name()
  expect site.hub.link(7)?.plan?.encode() != site.meter.plan?.encode()
  site
}

test "a reading by a namesake of the hub's plan is refused, however short it is" {
  var site = namesakes()
  expect site.hub.receive(site.meter.send("1204.5 kWh")) fails :damaged(7)
  expect site.hub.receive(site.meter.send(drawn_bytes(4095))) fails :damaged(7)
  for start in 0..slots {
    for size in [0, 1, 10, 76, 77, 300] {
      expect site.hub.receive(site.meter.send(drawn_bytes(size), start)) fails :damaged(7)
    }
  }
}

// Entries that end in their own checksums, with real symbols heard in the wrong place.

// The fallback mode sends this many bytes together, in as many symbols.
const fallback_block = 8

fn reading_of(entries: Size, units: Int, seal: Seal) -> List<u8> {
  var bytes = List<u8>()
  for hour in 0..entries {
    bytes.extend(sealed("{(hour % 100).zero_pad(2)}:00 {units + hour / 10}.{hour % 10}", seal))
  }

  bytes
}

fn Site.symbols_of(edit self, reading: [u8]) -> List<Symbol> {
  @line.carry(@meter.send(reading, start: 0)).symbols
}

// Returns the bytes of the reading that the hub makes of these symbols, unless they're damaged.
fn Site.read(edit self, symbols: [Symbol]) -> List<u8>? {
  event = @hub.receive(Recording { symbols }) catch refusal {
    expect refusal == :damaged(7)
    return none
  }

  :reading(reading) = event else panic("the header is a reading's")
  reading.bytes
}

test "a reading with one mains cycle heard in place of another is refused" {
  var site = Site()
  reading = reading_of(8, 1204, each(Seal.all))
  heard = site.symbols_of(reading)
  expect site.read(heard) == reading

  // After the header's eight symbols, each is a byte. With a CRC-32, each cycle is then an entry.
  for from in 8..reading.size - 8 + 1 by 16 {
    for to in 8..reading.size - 8 + 1 by 16 {
      var symbols = copy heard
      symbols[to..to + 16].copy_from(heard[from..from + 16])
      expect (site.read(symbols) is none) == (from != to)
    }
  }
}

test "two frames that are joined partway give one of their readings, or are refused" {
  var site = Site()
  (is_by_maps, seal) = (each(false, true), each(Seal.all))
  if is_by_maps { site.negotiate() }
  entries = if is_by_maps { min(240, 4095 / reading_of(1, 1204, seal).size) } else { 8 }
  (first, second) = (reading_of(entries, 1204, seal), reading_of(entries, 1311, seal))
  (start, rest) = (site.symbols_of(first), site.symbols_of(second))
  expect site.read(start) == first and site.read(rest) == second
  for joint in 0..start.size {
    bytes = site.read(start[..joint] + rest[joint..]) else continue
    expect bytes == first or bytes == second
  }
}

test "however two readings are sealed, their frames can't be joined into a third" (
  layout: Layout,
  seed: Int,
  is_by_maps: Bool,
) {
  var site = Site(), rng = random.new(seed)
  if is_by_maps { site.negotiate() }
  (first, second) = (layout.drawn(edit rng), layout.drawn(edit rng))
  (start, rest) = (site.symbols_of(first), site.symbols_of(second))
  for joint in 0..start.size by if is_by_maps { 1 } else { fallback_block } {
    bytes = site.read(start[..joint] + rest[joint..]) else continue
    expect bytes == first or bytes == second
  }
}
