// Readings whose entries end in their own checksums, with real symbols heard in the wrong place.
import mainslink { Recording, Symbol }
import random
import ./seals { Layout, Seal, sealed }
import ./site { Site }

// The fallback mode sends this many bytes together, in as many symbols.
const fallback_block = 8

fn reading_of(entries: Size, units: Int, seal: Seal) -> List<u8> {
  var bytes = List<u8>()
  for hour in 0..entries {
    bytes.extend(sealed("{(hour % 100).zero_pad(2)}:00 {units + hour / 10}.{hour % 10}", seal))
  }

  bytes
}

fn Site.symbols_of(edit self, reading: [u8]) -> List<Symbol> {
  @line.carry(@meter.send(reading, start: 0)).symbols
}

// Returns the bytes of the reading that the hub makes of these symbols, unless they're damaged.
fn Site.read(edit self, symbols: [Symbol]) -> List<u8>? {
  event = @hub.receive(Recording { symbols }) catch refusal {
    expect refusal == :damaged(7)
    return none
  }

  :reading(reading) = event else panic("the header is a reading's")
  reading.bytes
}

test "a reading with one mains cycle heard in place of another is refused" {
  var site = Site()
  reading = reading_of(8, 1204, each(Seal.all))
  heard = site.symbols_of(reading)
  expect site.read(heard) == reading

  // After the header's eight symbols, each is a byte. With a CRC-32, each cycle is then an entry.
  for from in 8..reading.size - 8 + 1 by 16 {
    for to in 8..reading.size - 8 + 1 by 16 {
      var symbols = copy heard
      symbols[to..to + 16].copy_from(heard[from..from + 16])
      expect (site.read(symbols) is none) == (from != to)
    }
  }
}

test "two frames that are joined partway give one of their readings, or are refused" {
  var site = Site()
  (is_by_maps, seal) = (each(false, true), each(Seal.all))
  if is_by_maps { site.negotiate() }
  entries = if is_by_maps { min(240, 4095 / reading_of(1, 1204, seal).size) } else { 8 }
  (first, second) = (reading_of(entries, 1204, seal), reading_of(entries, 1311, seal))
  (start, rest) = (site.symbols_of(first), site.symbols_of(second))
  expect site.read(start) == first and site.read(rest) == second
  for joint in 0..start.size {
    bytes = site.read(start[..joint] + rest[joint..]) else continue
    expect bytes == first or bytes == second
  }
}

test "however two readings are sealed, their frames can't be joined into a third" (
  layout: Layout,
  seed: Int,
  is_by_maps: Bool,
) {
  var site = Site(), rng = random.new(seed)
  if is_by_maps { site.negotiate() }
  (first, second) = (layout.drawn(edit rng), layout.drawn(edit rng))
  (start, rest) = (site.symbols_of(first), site.symbols_of(second))
  for joint in 0..start.size by if is_by_maps { 1 } else { fallback_block } {
    bytes = site.read(start[..joint] + rest[joint..]) else continue
    expect bytes == first or bytes == second
  }
}
