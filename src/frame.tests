import crc
import random
import ./band { Bits, carriers, silence }
import ./signal { Recording }
import ./tone_map { ToneMap }

// Each slot has a different map from its neighbors, so a body that's read in the wrong slot is
// lost.
fn uneven_plan() -> Frozen<Plan> {
  var maps = [ToneMap.of([0; carriers]); slots]
  for slot in 0..slots { maps[slot] = ToneMap.of([Bits(slot % 11); carriers]) }
  Frozen.of(Plan.fit(maps, slots))
}

fn reading(is_mapped: Bool, payload: [u8], start: Slot) -> Transmission {
  if is_mapped {
    by_plan(7, :reading, payload, start, uneven_plan())
  } else {
    in_fallback(7, :reading, payload, start)
  }
}

fn payload_from(symbols: [Symbol]) -> List<u8> {
  var recording = Recording { symbols }
  header = read_header(edit recording)
  if header.plan is none { return read_in_fallback(edit recording, header) }
  read_by_plan(edit recording, header, uneven_plan())
}

test "a payload comes back in either mode" (payload: List<u8>, start: Slot, is_mapped: Bool) {
  if payload.size > max_payload {
    expect check_size(payload) fails TooLong { .. }
  } else {
    expect payload_from(reading(is_mapped, payload, start).list()) == payload
  }
}

test "the largest payload fits, and one byte more doesn't" {
  var rng = random.new(1)
  payload = rng.bytes(4095)
  check_size(payload)
  expect payload_from(reading(each(true, false), payload, 15).list()) == payload
  expect check_size(payload + [0]) fails TooLong { size: 4096 }
}

test "a frame's bytes, worked by hand" {
  bytes = in_fallback(7, :command, "hi", 3).bytes
  expect bytes[..6] == [7, 0, 0x23, 0, 3, 0] and bytes[8..10] == "hi".bytes
  expect bytes[10..] == xxh.xxh64("hi", seed: xxh.xxh64(bytes[..8])).le_bytes()[..4]
}

test "a mapped frame's checksum covers its plan too" {
  bytes = by_plan(7, :reading, "hi", 3, uneven_plan()).bytes
  seed = xxh.xxh64(bytes[..8], seed: crc.crc32(0, uneven_plan().encode()))
  expect bytes[10..] == xxh.xxh64("hi", seed).le_bytes()[..4]
}

fn checksum_of(is_mapped: Bool, payload: [u8]) -> u32 {
  reading(is_mapped, payload, 0).bytes.load_le32(header_size + payload.size)
}

// With any CRC, a change has the same effect on every frame, so a caller's own CRC can cancel it
// out.
test "what a change does to a frame's checksum depends on the rest of the payload" (
  one: [u8; 40],
  other: [u8; 40],
  last: u8,
  is_mapped: Bool,
) {
  effects = [one, other].map(start => {
    checksum_of(is_mapped, concat([start, [last]]))
      ^ checksum_of(is_mapped, concat([start, [~last]]))
  })

  expect (effects[0] == effects[1]) == (one == other)
}

test "a body's first symbol uses the map of the slot that it goes in" {
  // Starting in slot 3, the body begins in slot 11, which has no bits, and slot 12 has 64.
  symbols = by_plan(7, :reading, "four", 3, uneven_plan()).list()
  expect symbols.size == 10 and symbols[8] == silence
}

test "a frame that's cut short anywhere is refused" {
  symbols = reading(each(true, false), [9; 60], 0).list()
  for size in 0..symbols.size {
    expected: Refusal = if size < 8 { :bad_header } else { :cut_short(7) }
    expect payload_from(symbols[..size]) fails Refusal(found) and found == expected
  }
}

test "one wrong point in a mapped body is noticed" {
  // This size fills three symbols exactly, so no carrier holds only padding.
  var symbols = reading(true, [9; 212], 0).list()
  symbols[each(8, 9, 10)].in_phase[each(0, 63)] *= -1
  expect payload_from(symbols) fails :damaged(7)
}

test "a body isn't accepted after another meter's header" {
  (ours, theirs) =
    (in_fallback(7, :reading, "12", 0).list(), in_fallback(8, :reading, "99", 0).list())
  expect payload_from(ours[..8] + theirs[8..]) fails :damaged(7)
}

test "a sounding's known symbols follow its body, in step with the slots" (start: Slot) {
  symbols = in_fallback(7, :sounding, [4, 0, 0], start).list()
  expect symbols.size == 16 + sounding.symbol_count
  for index in 16..symbols.size by 37 {
    expect symbols[index] == sounding.symbol_at((start + index) % slots, 0)
  }
}
