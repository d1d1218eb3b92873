// A tone map says how many bits each carrier holds during one symbol.

must not panic

import ./band { Bits, Carrier, carriers, max_bits }

pub const map_size = carriers / 2

// Carrier c is in the low half of byte c, and carrier 32 + c is in the high half, so that a map can
// be unpacked without shuffling. A map has this same form on the wire.
pub type ToneMap { pub readonly packed: [u8; map_size] } where is_in_range(packed)

pub ToneMap is Equal

internal type PackedBits = u8 where it <= max_bits

fn is_in_range(packed: [u8; map_size]) -> Bool {
  packed.all(pair => pair % 16 <= max_bits and pair / 16 <= max_bits)
}

pub fn ToneMap.of(bits: [Bits; carriers]) -> ToneMap {
  claim every carrier in 0..carriers { result.bits(carrier) == bits[carrier] }

  var packed = [u8(0); map_size]
  for at in 0..map_size { packed[at] = u8(bits[at] + 16 * bits[map_size + at]) }
  ToneMap { packed }
}

// Returns none if the bytes give some carrier more bits than any constellation has.
pub fn ToneMap.from_packed(packed: [u8; map_size]) -> ToneMap? {
  if is_in_range(packed) { ToneMap { packed } } else { none }
}

pub fn ToneMap.bits(self, carrier: Carrier) -> Bits {
  if carrier < map_size {
    Int(@packed[carrier] % 16)
  } else {
    Int(@packed[carrier - map_size] / 16)
  }
}

// How many bits the carriers below this one hold between them.
pub spec fn ToneMap.bits_below(self, carrier: Int) -> Int {
  require 0 <= carrier <= carriers

  claim 0 <= result <= carrier * max_bits

  if carrier == 0 { 0 } else { @bits_below(carrier - 1) + @bits(carrier - 1) }
}

// Returns every carrier's bits at once, for vector code.
internal inline fn ToneMap.unpacked(self) -> [PackedBits; carriers] {
  claim every carrier in 0..carriers { result[carrier] == @bits(carrier) }

  var bits: [PackedBits; carriers] = [0; carriers]
  for at in 0..map_size { bits[at] = @packed[at] % 16 }
  for at in 0..map_size { bits[map_size + at] = @packed[at] / 16 }
  bits
}

pub fn ToneMap.bits_per_symbol(self) -> Int {
  claim 0 <= result <= carriers * max_bits
  claim result == range_list(0, map_size).sum(at => @bits(at) + @bits(map_size + at))
  claim result == @bits_below(carriers)

  var total = 0
  for at, pair in @packed {
    invariant total == @bits_below(at) + @bits_below(map_size + at) - @bits_below(map_size)

    total += Int(pair % 16 + pair / 16)
  }

  total
}

// Returns the boldest map that's safe wherever either of the two is used.
pub fn ToneMap.merged_with(self, other: ToneMap) -> ToneMap {
  claim result.is_no_bolder_than(self) and result.is_no_bolder_than(other)

  // It gives up nothing that both could carry.
  claim every carrier in 0..carriers {
    result.bits(carrier) == min(@bits(carrier), other.bits(carrier))
  }

  var packed = [u8(0); map_size]
  for at in 0..map_size {
    (ours, theirs) = (@packed[at], other.packed[at])
    packed[at] = min(ours % 16, theirs % 16) + 16 * min(ours / 16, theirs / 16)
  }

  ToneMap { packed }
}

pub spec fn ToneMap.is_no_bolder_than(self, other: ToneMap) -> Bool {
  every carrier in 0..carriers { @bits(carrier) <= other.bits(carrier) }
}
