// The log that a meter holds, if it has one: how it grows, which piece of it answers a request, and
// which receipts let it go.

must not panic

import ./log { LogId, LogSize, MeterLog, max_log }
import ./piece { PieceRequest, PieceSize }
import ./refusal { AdditionRefusal, LogRefusal }

pub type HeldLog {
  contents: MeterLog? = none,

  // The log's size at the meter's latest answer. No more of it can have been handed over under its
  // number, so the rest is free to take another.
  answered_size: LogSize? = none,
}
  where if contents is some(log) {
    (answered_size else 0) <= log.bytes.size <= max_log
  } else {
    answered_size is none
  }

pub fn HeldLog.new() -> HeldLog { HeldLog {} }

pub fn HeldLog.log(self) -> read MeterLog? { try @contents }

pub spec fn HeldLog.answered(self) -> LogSize? { @answered_size }

pub fn HeldLog.keep(edit self, take log: MeterLog) fails LogRefusal {
  if log.bytes.size > max_log { fail :log_too_long }
  if @contents is not none { fail :has_a_log }
  @contents = log
}

// Returns how many more bytes there's room for.
pub fn HeldLog.add(edit self, bytes: [u8]) -> LogSize fails AdditionRefusal {
  edit log = @contents else fail :no_log
  if bytes.size > max_log - log.bytes.size { fail :log_too_long }

  // Left to itself, a full list would double its memory, which a meter can't spare.
  log.bytes.reserve_exact(bytes.size)
  log.bytes.extend(bytes)
  max_log - log.bytes.size
}

// Returns the payload of an answer, whose piece has up to `most` bytes. It's inline so that its
// callers' guards need no claim (see test/import.sh).
pub inline fn HeldLog.answer(edit self, request: PieceRequest, most: PieceSize) -> List<u8> {
  log = @contents else return copy piece.encode_no_log(request.turn)[..]
  @answered_size = log.bytes.size

  // The hub may be partway through another log, which the meter had before it restarted.
  is_ours = log.bytes.slice(0, request.offset) is some(fetched)
    and piece.check_of(fetched) == request.start_check
  offset = if is_ours { request.offset } else { 0 }
  id = LogId(log.number, log.bytes)
  piece.encode(request.turn, id, offset, log.bytes[offset..].first_items(most))
}

// Lets go of the bytes that a receipt is for, and keeps any others as a log with the next number.
// Returns false unless it's for the whole log, or the log as it stood at the latest answer.
pub fn HeldLog.release(edit self, id: LogId) -> Bool {
  edit log = @contents else return false
  is_whole = id.size == log.bytes.size
  if not is_whole and id.size != @answered_size { return false }
  if id != LogId(log.number, log.bytes[..id.size]) { return false }

  @answered_size = none
  if is_whole {
    @contents = none
  } else {
    log.number = log.number +% 1
    log.bytes.remove_range(0, id.size)
    log.bytes.shrink_to_fit()
  }

  true
}
