import random
import ./band { slots }
import ./signal { Recording }
import ./tone_map { ToneMap }

// Gives each carrier of each slot from `least` to `most` bits.
fn random_plan(seed: Int, least: Bits, most: Bits) -> Plan {
  var rng = random.new(seed), maps = [ToneMap.of([0; carriers]); slots]
  for edit map in maps {
    var bits: [Bits; carriers] = [0; carriers]
    for edit each_bits in bits { each_bits = rng.between(least, most) }
    map = ToneMap.of(bits)
  }

  Plan.fit(maps, slots)
}

fn symbols_for(bytes: [u8], plan: Plan, start: Slot) -> List<Symbol> {
  var symbols = List<Symbol>(), at = Position { slot: start }
  while next_symbol(bytes, plan, edit at) is some(symbol) { symbols.push(symbol) }
  symbols
}

fn bytes_from(symbols: [Symbol], plan: Plan, start: Slot, size: Size) -> List<u8>? {
  var recording = Recording { symbols }, bytes = List.filled(size, u8(0xff))
  if receive(edit recording, plan, start, edit bytes) { bytes } else { none }
}

// A round trip would pass if both ends shared a mistake, so this follows the format a bit at a
// time.
fn plain_symbols_for(bytes: [u8], plan: Plan, start: Slot) -> List<Symbol> {
  var symbols = List<Symbol>(), sent = 0
  while sent < 8 * bytes.size {
    slot = (start + symbols.size) % slots
    var symbol = silence
    for carrier in 0..carriers {
      bits = plan.map_for(slot).bits(carrier)
      var label = scrambler.pattern[slot][carrier] % (u16(1) << bits)
      for place in 0..bits {
        if sent < 8 * bytes.size and (bytes[sent / 8] >> (sent % 8)) & 1 == 1 {
          label ^= u16(1) << place
        }

        sent += 1
      }

      point = constellation.point_for(label, bits)
      (symbol.in_phase[carrier], symbol.quadrature[carrier]) = (point.in_phase, point.quadrature)
    }

    symbols.push(symbol)
  }

  symbols
}

test "spreading matches a plain version, and can be undone" (seed: Int, start: Slot, size: u8) {
  (least, most) = each((0, 1), (0, 10), (10, 10))
  plan = random_plan(seed, least, most)
  var rng = random.new(seed)
  bytes = rng.bytes(size)
  symbols = symbols_for(bytes, plan, start)
  expect symbols == plain_symbols_for(bytes, plan, start)
  expect bytes_from(symbols, plan, start, size) == bytes
}

test "slots and carriers with no bits are silent, and noise there does no harm" {
  var bits: [Bits; carriers] = [0; carriers], maps = [ToneMap.of([0; carriers]); slots]
  bits[40] = 3
  maps[5] = ToneMap.of(bits)
  plan = Plan.fit(maps, 2)

  // Sixteen bits take six visits to slot 5.
  var symbols = symbols_for("hi", plan, 0)
  expect symbols.size == 5 * slots + 6
  for index in 0..symbols.size {
    for carrier in 0..carriers {
      if index % slots == 5 and carrier == 40 { continue }
      expect symbols[index].in_phase[carrier] == 0 and symbols[index].quadrature[carrier] == 0
      symbols[index].in_phase[carrier] = 32767
    }
  }

  expect bytes_from(symbols, plan, 0, 2) == "hi".bytes
}

test "a signal that ends early gives nothing" {
  plan = random_plan(1, 0, 4)
  symbols = symbols_for([7; 100], plan, 3)
  for size in 0..symbols.size { expect bytes_from(symbols[..size], plan, 3, 100) is none }
}
