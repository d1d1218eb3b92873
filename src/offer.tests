import ./band { carriers, slots }
import ./tone_map { ToneMap }

fn flat_plan() -> Plan { Plan.fit([ToneMap.of([4; carriers]); slots], 1) }

test "an offer's bytes, worked by hand" {
  bytes = Offer { plan: flat_plan(), answers: 0x1234 }.encode()
  expect bytes == flat_plan().encode() + [0x34, 0x12] and bytes.size == offer_size(1)
}

test "an offer reads back" (answers: SoundingNumber) {
  offer = Offer { plan: flat_plan(), answers }
  expect Offer.decode(offer.encode()) == offer
}

test "an offer with bytes missing or left over isn't one" {
  bytes = Offer { plan: flat_plan(), answers: 0 }.encode()
  for size in 0..bytes.size { expect Offer.decode(bytes[..size]) is none }
  expect Offer.decode(bytes + [0]) is none
}
