part of mapped

proof fn widths_add_up(map: ToneMap, widths: Widths, count: Int) {
  require 0 <= count <= carriers
  require every carrier in 0..carriers { widths[carrier] == map.bits(carrier) }

  claim widths[..count].sum() == map.bits_below(count)

  if count > 0 { widths_add_up(map, widths, count - 1) }
}

spec fn begins_with_number(label: u16, bytes: [u8], bit: Int, bits: Bits) -> Bool {
  opaque
  lowest_bits(label, bits) == number_at(bytes, bit, bits)
}

// A label is never spread over more than three bytes.
spec fn three_bytes_at(bytes: [u8], at: Int) -> u32 {
  u32(byte_or_zero(bytes, at))
    | (u32(byte_or_zero(bytes, at + 1)) << 8)
    | (u32(byte_or_zero(bytes, at + 2)) << 16)
}

proof fn number_is_in_three_bytes(bytes: [u8], bit: Int, bits: Bits) {
  require bit >= 0

  claim number_at(bytes, bit, bits)
    == lowest_bits(u16.wrap(three_bytes_at(bytes, bit / 8) >> (bit % 8)), bits)

  at = bit / 8
  word = low_bits.word_at(bytes, 8 * at)
  prove every place in 0..3 {
    (word >> (8 * place)) & 255 == byte_or_zero(bytes, at + place)
  } by {
    low_bits.number_is_in_word(bytes, 8 * at, 8 * place, 8)
  }

  low_bits.number_is_in_word(bytes, 8 * at, bit % 8, bits)
  field_is_in_three_bytes(word, bit % 8, bits)
}

proof fn field_is_in_three_bytes(word: u64, skipped: BitInByte, bits: Bits) {
  claim (word >> skipped) & low_bits.low_mask(bits)
    == lowest_bits(u16.wrap((u32.wrap(word) & 0xff_ffff) >> skipped), bits)
}

proof fn load_begins_with_number(bytes: [u8], bit: Int, bits: Bits) {
  require 0 <= bit, bit / 8 + 4 <= bytes.size

  claim begins_with_number(u16.wrap(bytes.load_le32(bit / 8) >> (bit % 8)), bytes, bit, bits)

  number_is_in_three_bytes(bytes, bit, bits)
}

proof fn window_has_same_number(bytes: [u8], first: Int, window: [u8], bit: Int, bits: Int) {
  require 0 <= first, 0 <= bit, bit + bits <= 8 * window.size
  require every at in 0..window.size { window[at] == byte_or_zero(bytes, first + at) }

  claim number_at(window, bit, bits) == number_at(bytes, 8 * first + bit, bits)
}

proof fn scrambling_ignores_higher_bits(label: u16, bits: Bits, slot: Slot, carrier: Carrier) {
  claim scrambled_point(label, bits, slot, carrier)
    == scrambled_point(lowest_bits(label, bits), bits, slot, carrier)

  scrambling = scrambler.pattern[slot][carrier]
  constellation.ignores_higher_bits(label ^ scrambling, bits)
  constellation.ignores_higher_bits(lowest_bits(label, bits) ^ scrambling, bits)
  prove lowest_bits(label ^ scrambling, bits)
    == lowest_bits(lowest_bits(label, bits) ^ scrambling, bits)
}

spec fn unscrambled_label(point: Point, bits: Bits, slot: Slot, carrier: Carrier) -> u16 {
  opaque
  constellation.label_for(point, bits) ^ lowest_bits(scrambler.pattern[slot][carrier], bits)
}

proof fn unscrambling_undoes_scrambling(
  point: Point,
  label: u16,
  bits: Bits,
  slot: Slot,
  carrier: Carrier,
) {
  require is_near(point, scrambled_point(label, bits, slot, carrier), bits)

  claim unscrambled_label(point, bits, slot, carrier) == lowest_bits(label, bits)

  scrambling = scrambler.pattern[slot][carrier]
  constellation.near_point_is_read(point, label ^ scrambling, bits)
  prove lowest_bits(label ^ scrambling, bits) ^ lowest_bits(scrambling, bits)
    == lowest_bits(label, bits)
}

// Whether the labels are the bytes' bits, from this one on.
spec fn are_labels_of(labels: [u16; carriers], widths: Widths, sent: [u8], bit: Int) -> Bool {
  opaque
  every carrier in 0..carriers {
    labels[carrier] == number_at(sent, bit + widths[..carrier].sum(), widths[carrier])
  }
}

proof fn legible_symbol_gives_labels(
  symbol: Symbol,
  sent: [u8],
  plan: Plan,
  start: Slot,
  index: Int,
  widths: Widths,
) {
  spec slot = (start + index) % slots
  spec bit = bits_in(index, plan, start)

  require index >= 0, is_legible(symbol, sent, plan, start, index)
  require every carrier in 0..carriers { widths[carrier] == plan.map_for(slot).bits(carrier) }

  claim are_labels_of(demodulate(symbol, widths, slot), widths, sent, bit)

  map = plan.map_for(slot)
  labels = demodulate(symbol, widths, slot)
  prove every carrier in 0..carriers {
    labels[carrier] == number_at(sent, bit + widths[..carrier].sum(), widths[carrier])
  } by {
    label = label_at(sent, bit, map, carrier)
    widths_add_up(map, widths, carrier)
    number_fits_a_label(sent, bit + map.bits_below(carrier), map.bits(carrier))
    unscrambling_undoes_scrambling(
      point_on(symbol, carrier),
      label,
      map.bits(carrier),
      slot,
      carrier,
    )
  }
}

proof fn number_fits_a_label(bytes: [u8], bit: Int, bits: Bits) {
  require bit >= 0

  claim lowest_bits(u16.wrap(number_at(bytes, bit, bits)), bits) == number_at(bytes, bit, bits)
}

spec fn first_bits(word: u32, count: Int) -> u32 {
  require 0 <= count < 32

  word & ((u32(1) << count) - 1)
}

// Whether the bytes begin with the same `count` bits as `sent[first..]`.
spec fn agree_on_bits(bytes: [u8], sent: [u8], first: Int, count: Int) -> Bool {
  require count >= 0

  (every at in 0..count / 8 { byte_or_zero(bytes, at) == byte_or_zero(sent, first + at) })
    and continues(sent, first + count / 8, byte_or_zero(bytes, count / 8), count % 8)
}

// Whether `sent[at]` begins with the bits that are kept from a byte.
spec fn continues(sent: [u8], at: Int, byte: u8, kept: BitInByte) -> Bool {
  first_bits(byte, kept) == first_bits(byte_or_zero(sent, at), kept)
}

// Whether the window has the whole bytes among the first `count` bits of `sent[first..]`, and the
// rest of those bits are pending.
spec fn is_packed(window: [u8], pending: u32, sent: [u8], first: Int, count: Int) -> Bool {
  opaque

  require count >= 0

  (every at in 0..count / 8 { byte_or_zero(window, at) == byte_or_zero(sent, first + at) })
    and pending == first_bits(byte_or_zero(sent, first + count / 8), count % 8)
}

proof fn packing_a_label(
  before: [u8],
  pending: u32,
  window: [u8],
  sent: [u8],
  first: Int,
  bit: Int,
  label: u16,
  bits: Bits,
) {
  spec word = pending | (u32(label) << (bit % 8))

  require first >= 0, bit >= 0, is_packed(before, pending, sent, first, bit)
  require label == number_at(sent, 8 * first + bit, bits)
  require bit / 8 + 4 <= window.size, before.size == window.size
  require window[..bit / 8] == before[..bit / 8], window.load_le32(bit / 8) == word

  claim is_packed(window, word >> ((bit % 8 + bits) / 8 * 8), sent, first, bit + bits)

  at = first + bit / 8
  number_is_in_three_bytes(sent, 8 * first + bit, bits)
  fields_join_up(three_bytes_at(sent, at), bit % 8, bits)
  word_has_whole_bytes(word, sent, at, bit % 8 + bits)
}

proof fn fields_join_up(word: u32, kept: BitInByte, bits: Bits) {
  claim first_bits(u8.wrap(word), kept) | (u32(lowest_bits(u16.wrap(word >> kept), bits)) << kept)
    == first_bits(word, kept + bits)
}

proof fn word_has_whole_bytes(word: u32, sent: [u8], at: Int, count: Int) {
  require 0 <= count < 24, word == first_bits(three_bytes_at(sent, at), count)

  claim if count >= 8 { u8.wrap(word) == byte_or_zero(sent, at) }
  claim if count >= 16 { u8.wrap(word >> 8) == byte_or_zero(sent, at + 1) }
  claim word >> (count / 8 * 8) == first_bits(byte_or_zero(sent, at + count / 8), count % 8)
}

proof fn copying_extends_agreement(
  before: [u8],
  window: [u8],
  bytes: [u8],
  sent: [u8],
  bit: Int,
  added: Int,
) {
  spec first = bit / 8

  require 0 <= bit, 0 <= added <= carriers * max_bits, window.size == window_size
  require first < bytes.size, before.size == bytes.size, sent.size == bytes.size
  require agree_on_bits(before, sent, 0, bit), agree_on_bits(window, sent, first, bit % 8 + added)
  require every at in 0..first { bytes[at] == before[at] }
  require every at in first..min(first + window_size, bytes.size) {
    bytes[at] == window[at - first]
  }

  claim agree_on_bits(bytes, sent, 0, bit + added)
}

proof fn first_cycle_has_every_slot(plan: Plan, start: Slot) {
  claim bits_in(slots, plan, start) == plan.bits_per_cycle()

  prove every count in 0..slots + 1 {
    bits_in(count, plan, start)
      == bits_before_slot(plan, min(start + count, slots))
        - bits_before_slot(plan, start)
        + bits_before_slot(plan, max(start + count - slots, 0))
  }
}

spec fn bits_before_slot(plan: Plan, end: Int) -> Int {
  require 0 <= end <= slots

  claim result == range_list(0, end).sum(slot => plan.map_for(slot).bits_per_symbol())

  if end == 0 {
    0
  } else {
    bits_before_slot(plan, end - 1) + plan.map_for(end - 1).bits_below(carriers)
  }
}

proof fn each_cycle_has_every_slot(count: Int, plan: Plan, start: Slot) {
  require count >= 0

  claim bits_in(count + slots, plan, start) == bits_in(count, plan, start) + plan.bits_per_cycle()

  if count == 0 {
    first_cycle_has_every_slot(plan, start)
  } else {
    each_cycle_has_every_slot(count - 1, plan, start)
  }
}

proof fn cycles_beat_the_fallback_mode(count: Int, plan: Plan, start: Slot) {
  require count >= 0, plan.is_worth_using()

  claim bits_in(count, plan, start) >= 8 * (count - slots)

  if count >= slots {
    each_cycle_has_every_slot(count - slots, plan, start)
    cycles_beat_the_fallback_mode(count - slots, plan, start)
  }
}
