// Every frame begins with a header, which is one block of the fallback mode. It's a little-endian
// word of 64 bits:
//
//   0 to 15   the meter that the frame is from or for
//   16 to 19  the frame's kind
//   20 to 31  the size of its payload in bytes
//   32 to 35  the slot that it starts in
//   36 to 47  the name of the plan that its body is spread by, or 0 for the fallback mode
//   48 to 63  the CRC-16/IBM-3740 of the first six bytes
//
// The receiver counts slots from the one in the header, and not from its own mains. So a meter can
// be on a different phase from the hub.

must not panic

import crc
import ./band { Slot }
import ./plan { PlanName }

pub const header_size = 8
pub const max_payload = 4095

pub type Address = u16
pub type PayloadSize = Int where 0 <= it <= max_payload

pub table Kind     | code: Int | is_from_meter: Bool | may_use_maps: Bool {
  reading          | 1         | true                | true
  sounding         | 2         | true                | false
  command          | 3         | false               | false
  offer            | 4         | false               | false
  sounding_request | 5         | false               | false
  receipt          | 6         | false               | false
  piece_request    | 7         | false               | false
  piece            | 8         | true                | true
}

// Only a reading or a piece may name a plan, so there's no header for a map change outside the
// fallback mode.
pub data Header { meter: Address, kind: Kind, size: PayloadSize, start: Slot, plan: PlanName? }
  where plan is none or kind.may_use_maps

pub fn Header.encode(self) -> [u8; header_size] {
  var bytes = [u8(0); header_size]
  bytes.store_le16(0, @meter)
  bytes.store_le16(2, u16(@kind.code + 16 * @size))
  bytes.store_le16(4, u16(@start + 16 * (@plan else 0)))
  bytes.store_le16(6, checksum(bytes[..6]))
  bytes
}

// Returns none if the header is damaged, or is one that no sender may write.
pub fn Header.decode(bytes: [u8; header_size]) -> Header? {
  if bytes.load_le16(6) != checksum(bytes[..6]) { return none }
  (kind_and_size, start_and_plan) = (Int(bytes.load_le16(2)), Int(bytes.load_le16(4)))
  kind = try Kind.all.first_where(kind => kind.code == kind_and_size % 16)
  plan = PlanName.of(start_and_plan / 16)
  if plan is not none and not kind.may_use_maps { return none }
  Header {
    meter: bytes.load_le16(0),
    kind,
    size: kind_and_size / 16,
    start: start_and_plan % 16,
    plan,
  }
}

const crc16 = crc.HighCrc.of(0x1021, 16)

fn checksum(bytes: [u8]) -> u16 { u16.wrap(crc16.update_raw(0xffff, bytes)) }

pub proof fn decoding_undoes_encoding(header: Header) {
  claim Header.decode(header.encode()) == header
}
