import crc

// Both ends share the pattern, so no round trip would notice a change, but a meter in the field
// would. These numbers come from another implementation of SplitMix64.
test "the pattern is the low 16 bits of SplitMix64's numbers, from a seed of 0" {
  expect pattern[0][..3] == [0xcdaf, 0x65f4, 0x454f]

  var sum = u32(0)
  for row in pattern {
    for bits in row { sum = crc.crc32(sum, bits.le_bytes()) }
  }

  expect sum == 0x82af_e383
}
