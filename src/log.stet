// A meter's log, and what both ends know it by.

must not panic

import crc

pub const max_log = 65_535

pub type LogNumber = u32
pub type LogSize = Int where 0 <= it <= max_log

pub data MeterLog { number: LogNumber, bytes: List<u8> }

// A restarted meter may reuse a number, so a log is known by its contents too. The checksum is a
// CRC-64/XZ and not the frames' CRC-32, which is the same for all logs that end in their own.
pub data LogId { number: LogNumber, size: LogSize, checksum: u64 }

// Returns none if the log is too long for a meter to hold.
pub fn LogId.of(log: MeterLog) -> LogId? {
  claim (result is none) == (log.bytes.size > 65_535)
  claim if result is some(id) {
    id.number == log.number
      and id.size == log.bytes.size
      and id.checksum == crc.crc64_of(0, log.bytes)
  }

  size = try LogSize.of(log.bytes.size)
  LogId { number: log.number, size, checksum: crc.crc64(0, log.bytes) }
}

// Returns the log's id once these bytes are added to it, or none if it would be too long. The
// checksum carries on from where it was, so the earlier bytes aren't read again. It's inline so
// that its caller's guards need no claim (see test/import.sh).
pub inline fn LogId.after_adding(self, bytes: [u8]) -> LogId? {
  size = try LogSize.of(@size + bytes.size)
  LogId { number: @number, size, checksum: crc.crc64(@checksum, bytes) }
}

pub const id_size = 14

// Returns the three fields in order, each little-endian. A receipt's payload is just this.
pub fn LogId.encode(self) -> [u8; id_size] {
  var bytes = [u8(0); id_size]
  bytes.store_le32(0, @number)
  bytes.store_le16(4, u16(@size))
  bytes.store_le64(6, @checksum)
  bytes
}

pub fn LogId.decode(bytes: [u8]) -> LogId? {
  claim every id: LogId { (result == id) == (bytes == id.encode()) }

  if bytes.size != id_size { return none }
  LogId { number: bytes.load_le32(0), size: bytes.load_le16(4), checksum: bytes.load_le64(6) }
}
