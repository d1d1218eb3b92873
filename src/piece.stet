// How the hub asks for a piece of a log, and how the meter answers. Numbers are little-endian.
//
//   A request                                An answer
//   0 to 3  the turn's number                0 to 3    the number of the turn that it answers
//   4, 5    where the piece begins           4 to 17   the log's id
//   6, 7    the name of a plan, or 0         18, 19    where the piece begins
//   8, 9    its size in the fallback mode    20 on     the piece's bytes
//   10, 11  a check of the bytes before it
//
// A meter with no log answers with just the turn's number. The hub's choices are all in the
// request, so a meter needn't remember how far a collection has got.

must not panic

import xxh
import ./header { max_payload }
import ./log { LogId, LogSize, MeterLog, id_size }
import ./plan { Plan, PlanName }

// The hub numbers its turns, so that an answer can say which one it's for.
pub type TurnNumber = u32

pub const request_size = 12

// Where an answer's fields begin, after the turn's number.
const id_start = 4
const offset_start = id_start + id_size
const bytes_start = offset_start + 2

const max_piece = max_payload - bytes_start

pub type PieceSize = Int where 0 <= it <= max_piece

// A piece by maps takes at most this many mains cycles, or 0.64 s. By a slow plan, a full frame
// could take 5 s, and one wrong point would waste all of it.
const most_cycles = 32

pub fn size_by(plan: Plan) -> PieceSize { min(most_cycles * plan.bits_per_cycle() / 8, max_piece) }

// This tells a log that has grown from another with the same number. It's short, to fit in what
// would be the padding of a request's last block. If it misses, the log's own checksum won't.
pub fn check_of(start: [u8]) -> u16 { u16.wrap(xxh.xxh64(start)) }

// A meter that has the named plan sends a piece by it. Any other sends up to `fallback_size` bytes
// in the fallback mode. The piece begins at `offset` if the log's bytes before that pass
// `start_check`, and otherwise at 0.
pub data PieceRequest {
  turn: TurnNumber,
  offset: LogSize,
  plan: PlanName?,
  fallback_size: PieceSize,
  start_check: u16,
}

// Whether it asks for what follows these bytes.
pub spec fn PieceRequest.follows(self, start: [u8]) -> Bool {
  @offset == start.size and @start_check == u16.wrap(xxh.xxh64_spec(start, 0))
}

pub fn PieceRequest.encode(self) -> [u8; request_size] {
  var bytes = [u8(0); request_size]
  bytes.store_le32(0, @turn)
  bytes.store_le16(4, u16(@offset))
  bytes.store_le16(6, u16(@plan else 0))
  bytes.store_le16(8, u16(@fallback_size))
  bytes.store_le16(10, @start_check)
  bytes
}

pub fn PieceRequest.decode(bytes: [u8]) -> PieceRequest? {
  if bytes.size != request_size { return none }
  PieceRequest {
    turn: bytes.load_le32(0),
    offset: bytes.load_le16(4),
    plan: PlanName.of(bytes.load_le16(6)),
    fallback_size: try PieceSize.of(bytes.load_le16(8)),
    start_check: bytes.load_le16(10),
  }
}

pub data Piece { id: LogId, offset: LogSize, bytes: List<u8> } where offset + bytes.size <= id.size

pub spec fn Piece.is_from(self, log: MeterLog) -> Bool {
  LogId.of(log) == @id and log.bytes.slice(@offset, @offset + @bytes.size) == @bytes
}

// The piece is none if the meter has no log.
pub data Answer { turn: TurnNumber, piece: Piece? }

pub spec fn Answer.has_no_wrong_byte_of(self, log: MeterLog) -> Bool {
  if @piece is some(piece) and piece.id == LogId.of(log) { piece.is_from(log) }
}

pub fn encode_no_log(turn: TurnNumber) -> [u8; id_start] { turn.le_bytes() }

// This takes the bytes where they lie in the log, since a `Piece` would be one more copy of them.
pub inline fn encode(turn: TurnNumber, id: LogId, offset: LogSize, bytes: [u8]) -> List<u8> {
  require bytes.size <= max_piece

  var payload = List.filled(bytes_start + bytes.size, u8(0))
  payload.store_le32(0, turn)
  payload[id_start..offset_start].copy_from(id.encode())
  payload.store_le16(offset_start, u16(offset))
  payload[bytes_start..].copy_from(bytes)
  payload
}

pub fn Answer.decode(payload: [u8]) -> Answer? {
  turn = try payload.le32(0)
  if payload.size == id_start { return Answer { turn, piece: none } }
  if payload.size < bytes_start { return none }

  id = try LogId.decode(payload[id_start..offset_start])
  offset: LogSize = payload.load_le16(offset_start)
  bytes = payload[bytes_start..]
  if offset + bytes.size > id.size { return none }
  Answer { turn, piece: Piece { id, offset, bytes } }
}
