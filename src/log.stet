// A meter's log, and what both ends know it by.

must not panic

import xxh

pub const max_log = 65_535

pub type LogNumber = u32
pub type LogSize = Int where 0 <= it <= max_log

pub data MeterLog { number: LogNumber, bytes: List<u8> }

// A restarted meter may reuse a number, so a log is known by its contents too. The checksum is an
// XXH64. No CRC would do, since each is the same for all logs of one size that end in their own.
pub data LogId { number: LogNumber, size: LogSize, checksum: u64 }

// It's inline so that its callers' guards need no claim (see test/import.sh).
pub inline fn LogId.new(number: LogNumber, bytes: [u8]) -> LogId {
  require bytes.size <= max_log

  LogId { number, size: bytes.size, checksum: xxh.xxh64(bytes) }
}

// Returns none if the log is too long for a meter to hold.
pub fn LogId.of(log: MeterLog) -> LogId? {
  claim (result is none) == (log.bytes.size > 65_535)
  claim if result is some(id) {
    id.number == log.number
      and id.size == log.bytes.size
      and id.checksum == xxh.xxh64_spec(log.bytes, 0)
  }

  if log.bytes.size > max_log { return none }
  LogId(log.number, log.bytes)
}

pub const id_size = 14

// Returns the three fields in order, each little-endian. A receipt's payload is just this.
pub fn LogId.encode(self) -> [u8; id_size] {
  var bytes = [u8(0); id_size]
  bytes.store_le32(0, @number)
  bytes.store_le16(4, u16(@size))
  bytes.store_le64(6, @checksum)
  bytes
}

pub fn LogId.decode(bytes: [u8]) -> LogId? {
  claim every id: LogId { (result == id) == (bytes == id.encode()) }

  if bytes.size != id_size { return none }
  LogId { number: bytes.load_le32(0), size: bytes.load_le16(4), checksum: bytes.load_le64(6) }
}
