// A plan gives each slot of the mains cycle a tone map. Slots can share one, which is how a plan is
// made to fit a meter's memory.

must not panic

import crc
import ./band { Slot, carriers, max_bits, slots }
import ./fallback
import ./tone_map { ToneMap, map_size }

// How many maps a meter can store.
pub type Room = Int where 1 <= it <= slots

// What a frame calls the plan that it was spread by. A header has 12 bits for it, and keeps 0 for
// the fallback mode.
pub type PlanName = Int where 1 <= it <= max_name

const max_name = 4095

pub type Plan { pub readonly maps: List<ToneMap>, map_numbers: [u8; slots] }
  where 1 <= maps.size <= slots and map_numbers.all(number => number < maps.size)

pub Plan is Equal

// Merges the most similar maps until the rest fit the room. Equal maps are always merged.
pub fn Plan.fit(wanted: [ToneMap; slots], room: Room) -> Plan {
  claim result.maps.size <= room
  claim every slot in 0..slots { result.map_for(slot).is_no_bolder_than(wanted[slot]) }

  var map_numbers = [u8(0); slots]
  for slot in 0..slots { map_numbers[slot] = u8(slot) }
  var plan = Plan { maps: copy wanted[..], map_numbers }
  while plan.maps.size > 1 {
    // A merge only lowers maps, so each slot stays safe however often its map is merged.
    invariant every slot in 0..slots { plan.map_for(slot).is_no_bolder_than(wanted[slot]) }

    merge = plan.cheapest_merge()
    if merge.bits_lost > 0 and plan.maps.size <= room { break }
    plan = plan.after(merge)
  }

  plan
}

pub fn Plan.map_for(self, slot: Slot) -> ToneMap { @maps[@map_numbers[slot]] }

pub fn Plan.bits_per_cycle(self) -> Int {
  claim 0 <= result <= slots * carriers * max_bits
  claim result == range_list(0, slots).sum(slot => @map_for(slot).bits_per_symbol())

  var total = 0
  for slot in 0..slots { total += @map_for(slot).bits_per_symbol() }
  total
}

// A plan that's no faster than the fallback mode would be less robust for nothing, and one with no
// bits at all could never finish a frame.
pub fn Plan.is_worth_using(self) -> Bool { @bits_per_cycle() > fallback.bits_per_cycle }

// The name is a hash of the contents and not a serial number, which a hub that restarted would give
// out again for a different plan.
pub fn Plan.name(self) -> PlanName { 1 + Int(@checksum() % max_name) }

// The CRC-32 of its encoding.
pub fn Plan.checksum(self) -> u32 {
  var sum = crc.crc32(0, @map_numbers)
  for map in @maps { sum = crc.crc32(sum, map.packed) }
  sum
}

pub fn encoded_size(map_count: Room) -> Size { slots + map_count * map_size }

// Returns a byte for each slot, which is the number of its map, and then the maps. It's inline so
// that an importer can see that it fits in a frame, without the claims (see test/import.sh).
pub inline fn Plan.encode(self) -> List<u8> {
  claim @is_encoded_by(result)

  var bytes = List.filled(encoded_size(@maps.size), u8(0))
  bytes[..slots].copy_from(@map_numbers)
  for number, map in @maps {
    start = slots + number * map_size
    bytes[start..start + map_size].copy_from(map.packed)
  }

  bytes
}

pub fn Plan.decode(bytes: [u8]) -> Plan? {
  claim if result is some(plan) { plan.is_encoded_by(bytes) }
  claim if result is none {
    every plan: Plan { not plan.is_encoded_by(bytes) }
  }

  // No two plans have the same encoding.
  claim every plan: Plan {
    if plan.is_encoded_by(bytes) { result == plan }
  }

  count = try Room.of((bytes.size - slots) / map_size)
  if bytes.size != encoded_size(count) { return none }

  var map_numbers = [u8(0); slots]
  map_numbers.copy_from(bytes[..slots])
  if map_numbers.any(number => number >= count) { return none }

  var maps = List<ToneMap>(), packed = [u8(0); map_size]
  maps.reserve(count)
  for number in 0..count {
    invariant maps.size == number
    invariant every done in 0..number { map_bytes(bytes, done) == maps[done].packed }

    start = slots + number * map_size
    packed.copy_from(bytes[start..start + map_size])
    maps.push(try ToneMap.from_packed(packed))
  }

  Plan { maps, map_numbers }
}

pub spec fn Plan.is_encoded_by(self, bytes: [u8]) -> Bool {
  bytes.size == slots + @maps.size * map_size
    and bytes[..slots] == @map_numbers
    and every number in 0..@maps.size { map_bytes(bytes, number) == @maps[number].packed }
}

spec fn map_bytes(bytes: [u8], number: Int) -> [u8] {
  require 0 <= number, slots + (number + 1) * map_size <= bytes.size

  bytes[slots + number * map_size..slots + (number + 1) * map_size]
}

// The plan that a meter reads is the one that the hub wrote.
pub proof fn decoding_undoes_encoding(plan: Plan) { claim Plan.decode(plan.encode()) == plan }

// Two of a plan's maps, and how many bits in each mains cycle it would cost to merge them.
data Merge { first: Slot, second: Slot, bits_lost: Int } where first < second

fn Plan.cheapest_merge(self) -> Merge {
  require @maps.size > 1

  claim result.second < @maps.size

  var best = Merge { first: 0, second: 1, bits_lost: Int.max_value() }
  for second in 1..@maps.size {
    for first in 0..second {
      left = @maps[first].merged_with(@maps[second]).bits_per_symbol()
      bits_lost = @cost_of_lowering(first, left) + @cost_of_lowering(second, left)
      if bits_lost < best.bits_lost { best = Merge { first, second, bits_lost } }
    }
  }

  best
}

const most_bits_per_cycle = slots * carriers * max_bits

type BitsLost = Int where -most_bits_per_cycle <= it <= most_bits_per_cycle

fn Plan.cost_of_lowering(self, number: Slot, bits_left: Int) -> BitsLost {
  require number < @maps.size, 0 <= bits_left <= carriers * max_bits

  @map_numbers.count(used => used == number) * (@maps[number].bits_per_symbol() - bits_left)
}

fn Plan.after(take self, merge: Merge) -> Plan {
  require merge.second < @maps.size

  claim result.maps.size == (old self).maps.size - 1
  claim every slot in 0..slots {
    result.map_for(slot).is_no_bolder_than((old self).map_for(slot))
  }

  var map_numbers = @map_numbers, maps = take @maps
  maps[merge.first] = maps[merge.first].merged_with(maps[merge.second])
  _ = maps.remove(merge.second)
  for edit number in map_numbers {
    if number == merge.second {
      number = u8(merge.first)
    } else if number > merge.second {
      number -= 1
    }
  }

  Plan { maps, map_numbers }
}
