test "a map keeps each carrier's bits" (bits: [Bits; carriers]) {
  map = ToneMap.of(bits)
  for carrier in 0..carriers { expect map.bits(carrier) == bits[carrier] }
  expect map.bits_per_symbol() == bits.sum()
  expect ToneMap.from_packed(map.packed) == map
}

test "the packed form, worked by hand" {
  var bits: [Bits; carriers] = [0; carriers]
  (bits[0], bits[1], bits[32], bits[63]) = (1, 2, 10, 7)
  packed = ToneMap.of(bits).packed
  expect packed[..3] == [0xa1, 0x02, 0] and packed[31] == 0x70
}

test "eleven bits on a carrier are refused" {
  var packed = [u8(0xaa); map_size]
  expect ToneMap.from_packed(packed) is not none
  packed[each(0, 31)] = each(u8(0x0b), 0xb0, 0xff)
  expect ToneMap.from_packed(packed) is none
}

test "a merge takes the fewer bits on each carrier" (a: [Bits; carriers], b: [Bits; carriers]) {
  merged = ToneMap.of(a).merged_with(ToneMap.of(b))
  for carrier in 0..carriers { expect merged.bits(carrier) == min(a[carrier], b[carrier]) }
}
