// The start of one log, as far as the hub has fetched it.

must not panic

import ./log { LogId, MeterLog }
import ./piece { Piece }

pub type Download { pub readonly id: LogId, pub readonly bytes: List<u8> }
  where bytes.size <= id.size

pub fn Download.new(id: LogId) -> Download { Download { id, bytes: [] } }

// Adds a piece that comes next. A piece of another log starts the download afresh.
pub fn Download.add(edit self, piece: Piece) {
  if piece.id != @id { self = Download(piece.id) }
  if piece.offset == @bytes.size { @bytes.extend(piece.bytes) }
}

// Returns the log if it's all here. If the bytes then fail its checksum, they're thrown away, since
// there's no telling which piece was wrong.
pub fn Download.finish(edit self) -> MeterLog? {
  if @bytes.size < @id.size { return none }
  log = MeterLog { number: @id.number, bytes: @bytes }
  if LogId.of(log) == @id { return log }
  @bytes.clear()
  none
}
