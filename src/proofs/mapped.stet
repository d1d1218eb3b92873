part of mapped

proof fn widths_add_up(map: ToneMap, widths: Widths, count: Int) {
  require 0 <= count <= carriers
  require every carrier in 0..carriers { widths[carrier] == map.bits(carrier) }

  claim widths[..count].sum() == map.bits_below(count)

  if count > 0 { widths_add_up(map, widths, count - 1) }
}

spec fn begins_with_number(label: u16, bytes: [u8], bit: Int, bits: Bits) -> Bool {
  opaque
  lowest_bits(label, bits) == number_at(bytes, bit, bits)
}

// A label is never spread over more than three bytes.
spec fn three_bytes_at(bytes: [u8], at: Int) -> u32 {
  u32(byte_or_zero(bytes, at))
    | (u32(byte_or_zero(bytes, at + 1)) << 8)
    | (u32(byte_or_zero(bytes, at + 2)) << 16)
}

proof fn number_is_in_three_bytes(bytes: [u8], bit: Int, bits: Bits) {
  require bit >= 0

  claim number_at(bytes, bit, bits)
    == lowest_bits(u16.wrap(three_bytes_at(bytes, bit / 8) >> (bit % 8)), bits)

  at = bit / 8
  word = low_bits.word_at(bytes, 8 * at)
  prove every place in 0..3 {
    (word >> (8 * place)) & 255 == byte_or_zero(bytes, at + place)
  } by {
    low_bits.byte_is_number(bytes, at + place)
    low_bits.number_is_in_word(bytes, 8 * at, 8 * place, 8)
  }

  prove word & 255 == byte_or_zero(bytes, at)
  prove (word >> 8) & 255 == byte_or_zero(bytes, at + 1)
  prove (word >> 16) & 255 == byte_or_zero(bytes, at + 2)
  prove three_bytes_at(bytes, at) == u32.wrap(word) & 0xff_ffff
  low_bits.number_is_in_word(bytes, 8 * at, bit % 8, bits)
  field_is_in_three_bytes(word, bit % 8, bits)
}

proof fn field_is_in_three_bytes(word: u64, skipped: BitInByte, bits: Bits) {
  claim (word >> skipped) & low_bits.low_mask(bits)
    == lowest_bits(u16.wrap((u32.wrap(word) & 0xff_ffff) >> skipped), bits)
}

proof fn load_begins_with_number(bytes: [u8], bit: Int, bits: Bits) {
  require 0 <= bit, bit / 8 + 4 <= bytes.size

  claim begins_with_number(u16.wrap(bytes.load_le32(bit / 8) >> (bit % 8)), bytes, bit, bits)

  number_is_in_three_bytes(bytes, bit, bits)
  prove three_bytes_at(bytes, bit / 8) == bytes.load_le32(bit / 8) & 0xff_ffff
}

proof fn window_has_same_number(bytes: [u8], first: Int, window: [u8], bit: Int, bits: Int) {
  require 0 <= first, 0 <= bit, bit + bits <= 8 * window.size
  require every at in 0..window.size { window[at] == byte_or_zero(bytes, first + at) }

  claim number_at(window, bit, bits) == number_at(bytes, 8 * first + bit, bits)

  low_bits.same_bits_give_same_number(window, bit, bytes, 8 * first + bit, bits)
}

proof fn scrambling_ignores_higher_bits(label: u16, bits: Bits, slot: Slot, carrier: Carrier) {
  claim scrambled_point(label, bits, slot, carrier)
    == scrambled_point(lowest_bits(label, bits), bits, slot, carrier)

  scrambling = scrambler.pattern[slot][carrier]
  constellation.ignores_higher_bits(label ^ scrambling, bits)
  constellation.ignores_higher_bits(lowest_bits(label, bits) ^ scrambling, bits)
  prove lowest_bits(label ^ scrambling, bits)
    == lowest_bits(lowest_bits(label, bits) ^ scrambling, bits)
}
