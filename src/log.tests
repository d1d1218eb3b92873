test "the format, worked by hand" {
  id = try LogId.of(MeterLog { number: 0x0403_0201, bytes: "abc".bytes })
  expect id.checksum == 0x44bc_2cf5_ad77_0999  // The published XXH64 of "abc".
  expect id.encode() == [1, 2, 3, 4, 3, 0, 0x99, 0x09, 0x77, 0xad, 0xf5, 0x2c, 0xbc, 0x44]
}

test "an id reads back" (id: LogId) { expect LogId.decode(id.encode()) == id }

fn checksum_of(bytes: [u8]) -> u64 {
  LogId.of(MeterLog { number: 1, bytes })?.checksum else panic("the log isn't too long")
}

// With any CRC, a change has the same effect on every log, so a caller's own CRC can cancel it out.
test "what a change does to a log's checksum depends on the rest of the log" (
  one: [u8; 40],
  other: [u8; 40],
  last: u8,
) {
  effects = [one, other].map(start => {
    checksum_of(concat([start, [last]])) ^ checksum_of(concat([start, [~last]]))
  })

  expect (effects[0] == effects[1]) == (one == other)
}
