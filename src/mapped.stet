// The fast mode, which spreads bytes over the carriers by a plan.
//
// Bits are taken lowest first. Each symbol fills its carriers from the lowest up, with as many bits
// as its slot's map gives each, and the last symbol is padded with zeros.

must not panic

part proofs/mapped

import cursor/low_bits { number_at }
import ./band { Bits, Carrier, Slot, Symbol, carriers, max_bits, silence, slot_after, slots }
import ./constellation { Point, is_near, lowest_bits, point_on }
import ./plan { Plan }
import ./scrambler
import ./signal { heard, listen }
import ./tone_map { PackedBits, ToneMap }

// How far a frame has got: the slot of its next symbol, and how many bits came before that.
pub data Position { slot: Slot, bit: Int = 0 } where bit >= 0

// A symbol's bits are handled in a window that has room for the fullest symbol, and for a whole
// word to be loaded or stored at its last bit.
const window_size = carriers * max_bits / 8 + 8

// How many bits each carrier holds in the symbol at hand.
type Widths = [PackedBits; carriers]
type BitInByte = Int where 0 <= it < 8

// What a carrier holds, in a symbol that has this map and that begins at this bit of the bytes.
spec fn label_at(bytes: [u8], bit: Int, map: ToneMap, carrier: Carrier) -> u16 {
  u16.wrap(number_at(bytes, bit + map.bits_below(carrier), map.bits(carrier)))
}

// The point that a carrier sends, in a symbol that goes in this slot and begins at this bit.
pub spec fn point_at(bytes: [u8], plan: Plan, slot: Slot, bit: Int, carrier: Carrier) -> Point {
  map = plan.map_for(slot)
  scrambled_point(label_at(bytes, bit, map, carrier), map.bits(carrier), slot, carrier)
}

spec fn scrambled_point(label: u16, bits: Bits, slot: Slot, carrier: Carrier) -> Point {
  opaque
  constellation.point_for(label ^ scrambler.pattern[slot][carrier], bits)
}

// How many bits fit in this many symbols, if the first goes in the slot `start`.
pub spec fn bits_in(count: Int, plan: Plan, start: Slot) -> Int {
  claim result >= 0

  if count <= 0 { return 0 }
  bits_in(count - 1, plan, start) + plan.map_for((start + count - 1) % slots).bits_below(carriers)
}

// A plan that's worth using takes at most a symbol a byte, and one mains cycle more.
pub proof fn ends_in_time(size: Int, plan: Plan, start: Slot, index: Int) {
  require index >= 0, plan.is_worth_using()

  claim if bits_in(index, plan, start) < 8 * size { index < size + slots }

  cycles_beat_the_fallback_mode(index, plan, start)
}

// Whether one of the symbols that carry the bytes has arrived, with each point near its place.
pub spec fn is_legible(symbol: Symbol?, bytes: [u8], plan: Plan, start: Slot, index: Int) -> Bool {
  opaque

  require index >= 0

  slot = (start + index) % slots
  symbol is some(arrived) and every carrier in 0..carriers {
    sent = point_at(bytes, plan, slot, bits_in(index, plan, start), carrier)
    is_near(point_on(arrived, carrier), sent, plan.map_for(slot).bits(carrier))
  }
}

// Whether these are the first of the symbols that carry the bytes, give or take a little noise.
pub spec fn carries(symbols: [Symbol?], bytes: [u8], plan: Plan, start: Slot) -> Bool {
  every index in 0..symbols.size { is_legible(symbols[index], bytes, plan, start, index) }
}

// Returns the next of the symbols that carry the bytes, or none if they've all been sent.
pub fn next_symbol(bytes: [u8], plan: Plan, edit at: Position) -> Symbol? {
  claim (result is none) == (old at.bit >= 8 * bytes.size)

  // Each carrier gets the next bits, and just as many as its own slot's map gives it.
  claim if result is some(symbol) {
    every carrier in 0..carriers {
      point_on(symbol, carrier) == point_at(bytes, plan, old at.slot, old at.bit, carrier)
    }
  }

  claim if result is none {
    at == old at
  } else {
    at.slot == (old at.slot + 1) % slots
      and at.bit == old at.bit + plan.map_for(old at.slot).bits_below(carriers)
  }

  first = at.bit / 8
  if first >= bytes.size { return none }
  map = plan.map_for(at.slot)
  widths = map.unpacked()

  var window = [u8(0); window_size]
  size = min(window_size, bytes.size - first)
  window[..size].copy_from(bytes[first..first + size])
  labels = split(window, at.bit % 8, widths)
  symbol = modulate(labels, widths, at.slot)
  prove every carrier in 0..carriers {
    point_on(symbol, carrier) == point_at(bytes, plan, at.slot, at.bit, carrier)
  } by {
    widths_add_up(map, widths, carrier)
    window_has_same_number(
      bytes,
      first,
      window,
      at.bit % 8 + map.bits_below(carrier),
      map.bits(carrier),
    )
    scrambling_ignores_higher_bits(labels[carrier], map.bits(carrier), at.slot, carrier)
  }

  at = Position { slot: slot_after(at.slot), bit: at.bit + map.bits_per_symbol() }
  symbol
}

// Fills the bytes from the signal, and returns false if that ends too soon.
pub fn receive<S: Iterator of Symbol>(
  edit signal: S,
  plan: Plan,
  start: Slot,
  edit bytes: [u8],
) -> Bool fails S.Failure {
  proved require plan.is_worth_using()

  claim terminates
  claim every index in 0..heard().size { bits_in(index, plan, start) < 8 * bytes.size }

  // Whatever was sent comes back.
  claim every sent: List<u8> {
    if sent.size == bytes.size and carries(heard(), sent, plan, start) {
      succeeds and result and bytes == sent
    }
  }

  var at = Position { slot: start }
  spec var count = 0
  while at.bit / 8 < bytes.size {
    invariant count == heard().size
    invariant at.slot == (start + count) % slots and at.bit == bits_in(count, plan, start)
    invariant every index in 0..heard().size { bits_in(index, plan, start) < 8 * bytes.size }
    invariant every sent: List<u8> {
      if sent.size == bytes.size and carries(heard(), sent, plan, start) {
        agree_on_bits(bytes, sent, 0, at.bit)
      }
    }

    decreases bytes.size + slots - count

    spec earlier = heard()
    proof ends_in_time(bytes.size, plan, start, count)
    spec count += 1
    symbol = listen(edit signal) else return false
    map = plan.map_for(at.slot)
    widths = map.unpacked()
    first = at.bit / 8

    spec before = bytes
    labels = demodulate(symbol, widths, at.slot)
    window = join(labels, widths, bytes[first], at.bit % 8)
    size = min(window_size, bytes.size - first)
    bytes[first..first + size].copy_from(window[..size])
    prove every sent: List<u8> {
      if sent.size == bytes.size and carries(heard(), sent, plan, start) {
        agree_on_bits(bytes, sent, 0, at.bit + map.bits_below(carriers))
      }
    } by {
      prove carries(earlier, sent, plan, start)
      legible_symbol_gives_labels(symbol, sent, plan, start, earlier.size, widths)
      widths_add_up(map, widths, carriers)
      prove agree_on_bits(window, sent, first, at.bit % 8 + map.bits_below(carriers))
      copying_extends_agreement(before, window, bytes, sent, at.bit, map.bits_below(carriers))
    }

    at = Position { slot: slot_after(at.slot), bit: at.bit + map.bits_per_symbol() }
  }

  true
}

// Returns each carrier's label, with the bits that follow it still above it.
fn split(window: [u8; window_size], skipped: BitInByte, widths: Widths) -> [u16; carriers] {
  claim every carrier in 0..carriers {
    begins_with_number(result[carrier], window, skipped + widths[..carrier].sum(), widths[carrier])
  }

  var labels = [u16(0); carriers], bit = skipped
  for carrier in 0..carriers {
    invariant bit == skipped + widths[..carrier].sum()

    proof load_begins_with_number(window, bit, widths[carrier])
    labels[carrier] = u16.wrap(window.load_le32(bit / 8) >> (bit % 8))
    bit += Int(widths[carrier])
  }

  labels
}

// Packs the labels after the bits that the symbol before left in its last byte.
fn join(
  labels: [u16; carriers],
  widths: Widths,
  last_byte: u8,
  kept: BitInByte,
) -> [u8; window_size] {
  claim every sent: List<u8>, first: Size {
    if continues(sent, first, last_byte, kept)
        and are_labels_of(labels, widths, sent, 8 * first + kept) {
      agree_on_bits(result, sent, first, kept + widths[..carriers].sum())
    }
  }

  var window = [u8(0); window_size], bit = kept
  var pending = u32(last_byte) & ((u32(1) << kept) - 1)
  for carrier in 0..carriers {
    invariant bit == kept + widths[..carrier].sum()
    invariant carrier == 0 or window[bit / 8] == u8.wrap(pending)
    invariant every sent: List<u8>, first: Size {
      if continues(sent, first, last_byte, kept)
          and are_labels_of(labels, widths, sent, 8 * first + kept) {
        is_packed(window, pending, sent, first, bit)
      }
    }

    spec before = window
    spec waiting = pending
    pending |= u32(labels[carrier]) << (bit % 8)
    window.store_le32(bit / 8, pending)
    pending >>= (bit % 8 + Int(widths[carrier])) / 8 * 8
    prove every sent: List<u8>, first: Size {
      if continues(sent, first, last_byte, kept)
          and are_labels_of(labels, widths, sent, 8 * first + kept) {
        is_packed(window, pending, sent, first, bit + widths[carrier])
      }
    } by {
      packing_a_label(before, waiting, window, sent, first, bit, labels[carrier], widths[carrier])
    }

    bit += Int(widths[carrier])
  }

  prove every sent: List<u8>, first: Size {
    if is_packed(window, pending, sent, first, bit) { agree_on_bits(window, sent, first, bit) }
  }

  window
}

simd fn modulate(labels: [u16; carriers], widths: Widths, slot: Slot) -> Symbol {
  claim every carrier in 0..carriers {
    point_on(result, carrier) == scrambled_point(labels[carrier], widths[carrier], slot, carrier)
  }

  var symbol = silence
  for carrier in 0..carriers {
    label = labels[carrier] ^ scrambler.pattern[slot][carrier]
    point = constellation.point_for(label, Int(widths[carrier]))
    symbol.in_phase[carrier] = point.in_phase
    symbol.quadrature[carrier] = point.quadrature
  }

  symbol
}

simd fn demodulate(symbol: Symbol, widths: Widths, slot: Slot) -> [u16; carriers] {
  claim every carrier in 0..carriers {
    result[carrier] == unscrambled_label(point_on(symbol, carrier), widths[carrier], slot, carrier)
  }

  var labels = [u16(0); carriers]
  for carrier in 0..carriers {
    bits = Int(widths[carrier])
    point = Point { in_phase: symbol.in_phase[carrier], quadrature: symbol.quadrature[carrier] }
    scrambling = scrambler.pattern[slot][carrier] & ((u16(1) << bits) - 1)
    labels[carrier] = constellation.label_for(point, bits) ^ scrambling
  }

  labels
}
