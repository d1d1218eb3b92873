test "the format, worked by hand" {
  id = try LogId.of(MeterLog { number: 0x0403_0201, bytes: "123456789".bytes })
  expect id.checksum == 0x995d_c9bb_df19_39fa  // The catalog's check value.
  expect id.encode() == [1, 2, 3, 4, 9, 0, 0xfa, 0x39, 0x19, 0xdf, 0xbb, 0xc9, 0x5d, 0x99]
}

test "an id reads back" (id: LogId) { expect LogId.decode(id.encode()) == id }

test "logs that end in their own CRC-32 are told apart" {
  ids = ["1204.5 kWh", "9999.9 kWh"].map(text => {
    LogId.of(MeterLog { number: 1, bytes: concat([text.bytes, crc.crc32(0, text).le_bytes()]) })
  })

  expect ids[0] != ids[1]
}

fn checksum_of(bytes: [u8]) -> u64 {
  LogId.of(MeterLog { number: 1, bytes })?.checksum else panic("the log isn't too long")
}

// With any CRC, a change has the same effect on every log, so a caller's own CRC can cancel it out.
test "what a change does to a log's checksum depends on the rest of the log" (
  one: [u8; 40],
  other: [u8; 40],
  last: u8,
) {
  effects = [one, other].map(start => {
    checksum_of(concat([start, [last]])) ^ checksum_of(concat([start, [~last]]))
  })

  expect (effects[0] == effects[1]) == (one == other)
}

test "a log that's added to has the id of the same log given whole" (
  log: MeterLog,
  more: List<u8>,
) {
  whole = MeterLog { ..log, bytes: log.bytes + more }
  expect LogId.of(log)?.after_adding(more) == LogId.of(whole)
}
