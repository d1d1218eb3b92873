const sample = Header { meter: 0x1234, kind: :reading, size: 0xabc, start: 5, plan: 0xdef }

fn with_checksum(fields: [u8; 6]) -> [u8; header_size] {
  var bytes = [u8(0); header_size]
  bytes[..6].copy_from(fields)
  bytes.store_le16(6, checksum(fields))
  bytes
}

test "the format, worked by hand" {
  expect checksum("123456789") == 0x29b1  // The catalog's check value.
  expect sample.encode() == with_checksum([0x34, 0x12, 0xc1, 0xab, 0xf5, 0xde])
}

test "each kind keeps its code on the wire" {
  kinds = [
    Kind.reading,
    :sounding,
    :command,
    :offer,
    :sounding_request,
    :receipt,
    :piece_request,
    :piece,
  ]
  for index, kind in kinds {
    expect Header.decode(with_checksum([7, 0, u8(index + 1), 0, 0, 0]))?.kind == kind
  }
}

test "a header reads back" (header: Header) { expect Header.decode(header.encode()) == header }

test "one or two wrong bits are always noticed" {
  word = sample.encode().load_le64(0)
  for high in 0..64 {
    for low in 0..=high {
      expect Header.decode((word ^ ((u64(1) << high) | (u64(1) << low))).le_bytes()) is none
    }
  }
}

test "silence, and a kind that doesn't exist, aren't headers" {
  expect Header.decode([0; header_size]) is none
  expect Header.decode(with_checksum([7, 0, each(u8(0), 9, 15), 0, 0, 0])) is none
}

test "nothing but a reading or a piece can name a plan" {
  code = each(u8(2), 3, 4, 5, 6, 7)
  expect Header.decode(with_checksum([7, 0, code, 0, 0x00, 0])) is not none
  expect Header.decode(with_checksum([7, 0, code, 0, 0x10, 0])) is none
}
