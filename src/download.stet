// The start of one log, as far as the hub has fetched it.

must not panic

import ./log { LogId, MeterLog }
import ./piece { Piece }

pub type Download { pub readonly id: LogId, pub readonly bytes: List<u8> }
  where bytes.size <= id.size

pub fn Download.new(id: LogId) -> Download { Download { id, bytes: [] } }

// Whether these are that log's first bytes, if they have its id.
pub spec fn Download.agrees_with(self, log: MeterLog) -> Bool {
  LogId.of(log) != @id or log.bytes.slice(0, @bytes.size) == @bytes
}

// Adds a piece that comes next. A piece of another log starts the download afresh.
pub fn Download.add(edit self, piece: Piece) {
  claim @id == piece.id
  claim every log: MeterLog {
    if (old self).agrees_with(log) and piece.is_from(log) { @agrees_with(log) }
  }

  if piece.id != @id { self = Download(piece.id) }
  if piece.offset == @bytes.size { @bytes.extend(piece.bytes) }
}

// Returns the log if it's all here. If the bytes then fail its checksum, they're thrown away, since
// there's no telling which piece was wrong.
pub fn Download.finish(edit self) -> MeterLog? {
  claim if result is some(log) { LogId.of(log) == @id and log.bytes == old @bytes }

  if @bytes.size < @id.size { return none }
  log = MeterLog { number: @id.number, bytes: @bytes }
  if LogId.of(log) == @id { return log }
  @bytes.clear()
  none
}
