import ./band { Bits }

fn flat(bits: Bits) -> ToneMap { ToneMap.of([bits; carriers]) }

fn maps_of(bits: [[Bits; carriers]; slots]) -> [ToneMap; slots] {
  var maps = [flat(0); slots]
  for slot in 0..slots { maps[slot] = ToneMap.of(bits[slot]) }
  maps
}

fn flat_maps(bits: [Bits; slots]) -> [ToneMap; slots] {
  var maps = [flat(0); slots]
  for slot in 0..slots { maps[slot] = flat(bits[slot]) }
  maps
}

fn Plan.first_carrier(self) -> List<Int> { List.filled_by(slots, slot => @map_for(slot).bits(0)) }

test "a steady line needs one map, however much room there is" {
  plan = Plan.fit([flat(6); slots], each(1, 16))
  expect plan.maps == [flat(6)] and plan.bits_per_cycle() == 16 * 64 * 6
}

test "similar maps are merged first, so a dimmer's slots don't drag the others down" {
  wanted = flat_maps([8, 8, 8, 1, 2, 8, 8, 9, 8, 8, 8, 1, 2, 8, 8, 9])
  expect Plan.fit(wanted, 2).first_carrier() == [8, 8, 8, 1, 1, 8, 8, 8, 8, 8, 8, 1, 1, 8, 8, 8]
  expect Plan.fit(wanted, 1).maps == [flat(1)]
}

test "a map that many slots use is the last to be lowered" {
  // Lowering the one 6 to 3 loses 3 bits a carrier, and lowering the 7s to 6 would lose 14.
  wanted = flat_maps([3, 6, 7, 7, 7, 7, 7, 7, 7, 7, 7, 7, 7, 7, 7, 7])
  expect Plan.fit(wanted, 2).first_carrier()[..3] == [3, 3, 7]
}

test "with room for every map, nothing is lost" (bits: [[Bits; carriers]; slots]) {
  plan = Plan.fit(maps_of(bits), slots)
  for slot in 0..slots { expect plan.map_for(slot) == ToneMap.of(bits[slot]) }
}

test "a shared map is as bold as its slots allow" (bits: [[Bits; carriers]; slots], room: Room) {
  wanted = maps_of(bits)
  plan = Plan.fit(wanted, room)
  expect plan.maps.size <= room
  for number, map in plan.maps {
    sharing = List.filled_by(slots, slot => slot).filter(slot => plan.map_numbers[slot] == number)
    for carrier in 0..carriers {
      expect map.bits(carrier) == sharing.map(slot => bits[slot][carrier]).min()
    }
  }
}

const two_levels = Plan.fit(flat_maps([8, 8, 8, 1, 1, 8, 8, 8, 8, 8, 8, 8, 8, 8, 8, 8]), 2)

test "the encoding, worked by hand" {
  bytes = two_levels.encode()
  expect bytes[..16] == [0, 0, 0, 1, 1, 0, 0, 0, 0, 0, 0, 0, 0, 0, 0, 0]
  expect bytes[16..48] == [0x88; 32] and bytes[48..] == [0x11; 32]
}

test "the name is the encoding's CRC-32, modulo 4,095, plus one" { expect two_levels.name() == 363 }

test "a plan keeps its maps and name on the way" (bits: [[Bits; carriers]; slots], room: Room) {
  plan = Plan.fit(maps_of(bits), room)
  decoded = try Plan.decode(plan.encode())
  expect decoded == plan and decoded.name() == plan.name()
}

test "bytes that aren't a whole plan are refused" {
  bytes = two_levels.encode()
  for size in 0..bytes.size { expect Plan.decode(bytes[..size]) is none }
  expect Plan.decode(bytes + [0]) is none
  expect Plan.decode(List.filled(16 + 17 * 32, u8(0))) is none

  var damaged = copy bytes
  (at, value) = each((15, u8(2)), (79, u8(0xb1)))  // A missing map, and a carrier with 11 bits.
  damaged[at] = value
  expect Plan.decode(damaged) is none
}

test "a change to a map or to a slot changes the name" {
  other_map = Plan.fit(flat_maps([8, 8, 8, 2, 2, 8, 8, 8, 8, 8, 8, 8, 8, 8, 8, 8]), 2)
  other_slot = Plan.fit(flat_maps([8, 8, 8, 1, 1, 1, 8, 8, 8, 8, 8, 8, 8, 8, 8, 8]), 2)
  expect other_map.name() != two_levels.name() and other_slot.name() != two_levels.name()
}
