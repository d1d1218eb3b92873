// The start of one log, as far as the hub has fetched it.

must not panic

import ./log { LogId, MeterLog }
import ./piece { Piece }

pub type Download { pub readonly id: LogId, pub readonly bytes: List<u8> }
  where bytes.size <= id.size

pub fn Download.new(id: LogId) -> Download { Download { id, bytes: [] } }

spec fn Download.is_start_of(self, log: MeterLog) -> Bool {
  log.bytes.slice(0, @bytes.size) == @bytes
}

// Whether these are that log's first bytes, if they have its id.
pub spec fn Download.agrees_with(self, log: MeterLog) -> Bool {
  LogId.of(log) != @id or @is_start_of(log)
}

// Whether the piece is from partway through that log, which is longer and doesn't begin with these.
pub spec fn Download.is_misled_by(self, piece: Piece, log: MeterLog) -> Bool {
  LogId.of(log) == piece.id
    and piece.id.number == @id.number
    and piece.id.size > @id.size
    and piece.offset > 0
    and not @is_start_of(log)
}

// Whether the piece comes next, in the same log or in one that has the same number and is longer.
pub spec fn Download.is_followed_by(self, piece: Piece) -> Bool {
  piece.offset == @bytes.size
    and (piece.id == @id or (piece.id.number == @id.number and piece.id.size > @id.size))
}

// Adds a piece that comes next, even if the log has grown. The download starts afresh for a piece
// of another log, or one from the start, which is how a meter says that these bytes aren't its own.
pub fn Download.add(edit self, piece: Piece) {
  claim @id == piece.id
  claim if (old self).is_followed_by(piece) { @bytes == old @bytes + piece.bytes }
  claim every log: MeterLog {
    if (old self).agrees_with(log)
        and piece.is_from(log)
        and not (old self).is_misled_by(piece, log) {
      @agrees_with(log)
    }
  }

  may_have_grown = piece.id.number == @id.number and piece.id.size > @id.size
  if piece.offset > 0 and (piece.id == @id or may_have_grown) {
    @id = piece.id
  } else {
    self = Download(piece.id)
  }

  if piece.offset == @bytes.size { @bytes.extend(piece.bytes) }
}

// Returns the log if it's all here. If the bytes then fail its checksum, they're thrown away, since
// there's no telling which piece was wrong.
pub fn Download.finish(edit self) -> MeterLog? {
  claim if result is some(log) { LogId.of(log) == @id and log.bytes == old @bytes }

  if @bytes.size < @id.size { return none }
  log = MeterLog { number: @id.number, bytes: @bytes }
  if LogId.of(log) == @id { return log }
  @bytes.clear()
  none
}
