// A plan gives each slot of the mains cycle a tone map. Slots can share one, which is how a plan is
// made to fit a meter's memory.

must not panic

import ./band { Slot, carriers, max_bits, slots }
import ./tone_map { ToneMap }

// How many maps a meter can store.
pub type Room = Int where 1 <= it <= slots

pub type Plan { pub readonly maps: List<ToneMap>, map_numbers: [u8; slots] }
  where 1 <= maps.size <= slots and map_numbers.all(number => number < maps.size)

pub Plan is Equal

// Merges the most similar maps until the rest fit the room. Equal maps are always merged.
pub fn Plan.fit(wanted: [ToneMap; slots], room: Room) -> Plan {
  claim result.maps.size <= room
  claim every slot in 0..slots { result.map_for(slot).is_no_bolder_than(wanted[slot]) }

  var map_numbers = [u8(0); slots]
  for slot in 0..slots { map_numbers[slot] = u8(slot) }
  var plan = Plan { maps: copy wanted[..], map_numbers }
  while plan.maps.size > 1 {
    invariant every slot in 0..slots { plan.map_for(slot).is_no_bolder_than(wanted[slot]) }

    merge = plan.cheapest_merge()
    if merge.bits_lost > 0 and plan.maps.size <= room { break }
    plan = plan.after(merge)
  }

  plan
}

pub fn Plan.map_for(self, slot: Slot) -> ToneMap { @maps[@map_numbers[slot]] }

pub fn Plan.bits_per_cycle(self) -> Int {
  claim 0 <= result <= slots * carriers * max_bits

  var total = 0
  for slot in 0..slots { total += @map_for(slot).bits_per_symbol() }
  total
}

// Two of a plan's maps, and how many bits in each mains cycle it would cost to merge them.
data Merge { first: Slot, second: Slot, bits_lost: Int } where first < second

fn Plan.cheapest_merge(self) -> Merge {
  require @maps.size > 1

  claim result.second < @maps.size

  var best = Merge { first: 0, second: 1, bits_lost: Int.max_value() }
  for second in 1..@maps.size {
    for first in 0..second {
      left = @maps[first].merged_with(@maps[second]).bits_per_symbol()
      bits_lost = @cost_of_lowering(first, left) + @cost_of_lowering(second, left)
      if bits_lost < best.bits_lost { best = Merge { first, second, bits_lost } }
    }
  }

  best
}

fn Plan.cost_of_lowering(self, number: Slot, bits_left: Int) -> Int {
  require number < @maps.size, 0 <= bits_left <= carriers * max_bits

  @map_numbers.count(used => used == number) * (@maps[number].bits_per_symbol() - bits_left)
}

fn Plan.after(take self, merge: Merge) -> Plan {
  require merge.second < @maps.size

  claim result.maps.size == (old self).maps.size - 1
  claim every slot in 0..slots {
    result.map_for(slot).is_no_bolder_than((old self).map_for(slot))
  }

  var map_numbers = @map_numbers, maps = take @maps
  maps[merge.first] = maps[merge.first].merged_with(maps[merge.second])
  _ = maps.remove(merge.second)
  for edit number in map_numbers {
    if number == merge.second {
      number = u8(merge.first)
    } else if number > merge.second {
      number -= 1
    }
  }

  Plan { maps, map_numbers }
}
