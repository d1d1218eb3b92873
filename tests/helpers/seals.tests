// The checksums that a caller may put at the end of its own entries.
import crc
import random
import xxh

pub type Seal = crc64_xz | crc64_nvme | crc32 | crc32c | crc16_modbus | xxh64 | xxh32

const nvme = crc.Crc64.of(0x9a6c_9329_ac4b_c9b5)
const modbus = crc.Crc.of(0xa001)

// Returns the bytes and then their own checksum, little-endian.
pub fn sealed(bytes: [u8], seal: Seal) -> List<u8> {
  var entry = copy bytes
  match seal {
    :crc64_xz => entry.put_le64(crc.crc64(0, bytes))
    :crc64_nvme => entry.put_le64(~nvme.update_raw(~u64(0), bytes))
    :crc32 => entry.put_le32(crc.crc32(0, bytes))
    :crc32c => entry.put_le32(crc.crc32c(0, bytes))
    :crc16_modbus => entry.put_le16(u16(modbus.update_raw(0xffff, bytes)))
    :xxh64 => entry.put_le64(xxh.xxh64(bytes))
    :xxh32 => entry.put_le32(xxh.xxh32(bytes))
  }

  entry
}

type EntrySize = Int where 1 <= it <= 28
type EntryCount = Int where 1 <= it <= 12

// How a caller lays out its bytes.
pub data Layout { seal: Seal, entry_size: EntrySize, entries: EntryCount }

pub fn Layout.drawn(self, edit rng: random.Rng) -> List<u8> {
  var bytes = List<u8>()
  for _ in 0..@entries { bytes.extend(sealed(rng.bytes(@entry_size), @seal)) }
  bytes
}
