// The start of one log, as far as the hub has fetched it.

must not panic

import ./log { LogId, MeterLog }
import ./piece { Piece }

pub type Download { pub readonly id: LogId, pub readonly bytes: List<u8> }
  where bytes.size <= id.size

pub fn Download.new(id: LogId) -> Download { Download { id, bytes: [] } }

spec fn Download.is_start_of(self, log: MeterLog) -> Bool {
  log.bytes.slice(0, @bytes.size) == @bytes
}

// Whether the id is that of a longer log with the same number, which this one may have grown into.
spec fn Download.may_have_grown_into(self, id: LogId) -> Bool {
  id.number == @id.number and id.size > @id.size
}

// Whether the piece comes next, in the same log or in one that it may have grown into.
pub spec fn Download.is_followed_by(self, piece: Piece) -> Bool {
  piece.offset == @bytes.size and (piece.id == @id or @may_have_grown_into(piece.id))
}

// The next two carry NOTES.md's rule 11, that what's handed over is a log that the meter held. This
// is what has to stay true: any bytes that are kept under a log's id are that log's start.
pub spec fn Download.has_no_wrong_byte_of(self, log: MeterLog) -> Bool {
  if @id == LogId.of(log) { @is_start_of(log) }
}

// And this is the one way that a true piece can break it. The piece moves the bytes so far under a
// longer log's id, but that log doesn't begin with them. Only `finish` can catch that.
pub spec fn Download.is_wrongly_carried_into(self, log: MeterLog, piece: Piece) -> Bool {
  is_carried_over = piece.offset > 0 and @may_have_grown_into(piece.id)
  is_carried_over and piece.id == LogId.of(log) and not @is_start_of(log)
}

// Moves the download on to the piece's log, and keeps the bytes so far if that's the same log or
// may have grown from it. The piece is dropped unless it's the first, or follows what was kept.
pub fn Download.add(edit self, take piece: Piece) {
  claim @id == piece.id
  claim if (old self).is_followed_by(piece) { @bytes == old @bytes + piece.bytes }
  claim every log: MeterLog {
    if (old self).has_no_wrong_byte_of(log) and piece.is_from(log) {
      @has_no_wrong_byte_of(log) or (old self).is_wrongly_carried_into(log, piece)
    }
  }

  may_have_grown = piece.id.number == @id.number and piece.id.size > @id.size
  if piece.id == @id or may_have_grown { @id = piece.id } else { self = Download(piece.id) }

  match piece.offset {
    // This is also how a meter says that the bytes so far aren't its own.
    0 => @bytes = take piece.bytes
    offset if offset == @bytes.size => @bytes.extend(piece.bytes)
    else => {}
  }
}

// Returns the log if it's all here. If the bytes then fail its checksum, they're thrown away, since
// there's no telling which piece was wrong.
pub fn Download.finish(edit self) -> MeterLog? {
  claim if result is some(log) { LogId.of(log) == @id and log.bytes == old @bytes }

  if @bytes.size < @id.size { return none }
  log = MeterLog { number: @id.number, bytes: @bytes }
  if LogId.of(log) == @id { return log }
  @bytes.clear()
  none
}
