// What the hub knows about one meter's logs, and the collection that it's running, if any.

must not panic

import ./download { Download }
import ./log { LogId, LogSize, MeterLog, max_log }
import ./piece { Answer, Piece, PieceRequest, TurnNumber }
import ./plan { PlanName }
import ./tactics { Heard, Tactics }
import ./tally { Patience, Tally }

pub type Collector {
  // This outlasts a collection, so that the next one can carry on from it. A whole log stays until
  // it's confirmed, so handing it over again only takes the meter's word that it still has it.
  pub readonly download: Download? = none,
  pub readonly last_handed_over: LogId? = none,
  pub readonly last_confirmed: LogId? = none,
  collection: Collection? = none,
}
  // Any bytes that it holds are of the log that it last heard of, and that isn't the confirmed one.
  claim if @download is some(download) {
    download.id != @last_confirmed
      and if @collection?.reply is some(reply) { reply.log == download.id }
  }

type Collection {
  tally: Tally,
  tactics: Tactics = Tactics(),

  // The latest turn, until it's answered.
  open_turn: TurnNumber? = none,

  // What the hub has heard from the meter since that turn began.
  reply: Reply? = none,
  heard: Heard = :nothing,
  has_sounded: Bool = false,
}

// Which log an answer said that the meter has, if any. The piece's bytes go in the download.
pub data Reply { log: LogId? }

// `gave_up` has how many of the log's bytes the hub is keeping for the next collection.
pub type Outcome = handed_over(MeterLog) | nothing_new | gave_up(LogSize)

pub data Ending { outcome: Outcome, turns: Size, soundings: Size }

// Where a collection stands once a turn is closed.
type Standing = fetching | owes_receipt(LogId) | over(Outcome)

// What the hub is to do in a turn.
pub type Order =
  | ask(PieceRequest)
  | ask_for_sounding
  | offer_maps
  | send_receipt(LogId)
  | end(Ending)

pub fn Collector.new() -> Collector { Collector {} }

inline fn Collector.fetched(self) -> [u8] {
  if @download is some(download) { download.bytes } else { [] }
}

pub spec fn Collector.turns_left(self) -> Int? { (try @collection).tally.turns_left() }

pub spec fn Collector.open_turn(self) -> TurnNumber? { @collection?.open_turn }

pub spec fn Collector.reply(self) -> Reply? { @collection?.reply }

pub spec fn Collector.has_no_wrong_byte_of(self, log: MeterLog) -> Bool {
  if @download is some(download) { download.has_no_wrong_byte_of(log) }
}

pub fn Collector.start(edit self, patience: Patience) {
  @collection = Collection { tally: Tally(patience) }
}

// Returns false unless this is the last log that was handed over.
pub fn Collector.confirm(edit self, id: LogId) -> Bool {
  claim result == (old @last_handed_over == id)
  claim if result { @last_confirmed == id } else { identical(self, old self) }

  if @last_handed_over != id { return false }
  @last_confirmed = id
  drop_if_confirmed(edit @download, @last_confirmed)
  true
}

// Takes the first answer to the latest turn, and returns false for any other. The meter made that
// one after the turn began, so it can't be about a log that the meter had only before.
pub fn Collector.hear(edit self, take answer: Answer, is_by_maps: Bool) -> Bool {
  edit collection = @collection else return false
  if collection.open_turn != answer.turn { return false }
  collection.open_turn = none
  collection.heard = if is_by_maps {
    :by_maps
  } else {
    :in_fallback(answer.piece?.bytes.size else 0)
  }

  collection.reply = Reply { log: answer.piece?.id }

  // The piece is kept at once, since this collection may be replaced before its next turn.
  @download = with_piece(@download.take(), take answer.piece)
  drop_if_confirmed(edit @download, @last_confirmed)
  true
}

// Returns none if the meter has no log.
fn with_piece(take earlier: Download?, take answered: Piece?) -> Download? {
  piece = try take answered
  var download = earlier else Download(piece.id)
  download.add(piece)
  download
}

// The caller has stored the confirmed log, so the hub spends no memory on it.
fn drop_if_confirmed(edit download: Download?, confirmed: LogId?) {
  if download?.id == confirmed { download = none }
}

pub fn Collector.hear_sounding(edit self) {
  if edit @collection is some(collection) { collection.has_sounded = true }
}

// Returns what to do next, or none if no collection is running. `plan` is the name of the hub's
// plan for the meter.
pub fn Collector.take_turn(edit self, turn: TurnNumber, plan: PlanName?) -> Order? {
  claim (result is none) == (old @collection is none)
  claim if result is none or result is some(:end(_)) {
    @collection is none
  } else {
    @turns_left() is some(left) and (old self).turns_left() == left + 1
  }

  claim @reply() is none and (@collection is none or @open_turn() == turn)
  claim if result is some(:ask(request)) {
    request.turn == turn and request.follows(@download?.bytes else [])
  }

  claim every log: MeterLog {
    if (old self).has_no_wrong_byte_of(log) { @has_no_wrong_byte_of(log) }
  }

  claim if result is some(:end(ending)) and ending.outcome is :handed_over(handed) {
    (old self).reply()?.log == LogId.of(handed) and every log: MeterLog {
      if (old self).has_no_wrong_byte_of(log) and LogId.of(log) == LogId.of(handed) {
        handed == log
      }
    }
  }

  claim @last_confirmed == old @last_confirmed
  claim if result is some(:send_receipt(id)) { @last_confirmed == id }
  claim if result is some(:end(ending)) and ending.outcome is :handed_over(log) {
    LogId.of(log) is some(id) and @last_handed_over == id and @last_confirmed != id
  } else {
    @last_handed_over == old @last_handed_over
  }

  var collection = try @collection.take()
  order = match @close_turn(collection.reply) {
    :fetching => collection.order_to_fetch(turn, @fetched(), plan)
    :owes_receipt(id) => collection.order_receipt(id)
    :over(outcome) => return collection.end(outcome)
  }

  held: LogSize = @fetched().size
  next = collection.with_turn(turn, order, held) else return collection.end(:gave_up(held))
  @collection = next
  order
}

// Acts on the latest turn's reply, if one came. This is where a whole log is handed over.
fn Collector.close_turn(edit self, reply: Reply?) -> Standing {
  Reply { log } = reply else return :fetching
  id = log else return :over(:nothing_new)
  if id == @last_confirmed { return :owes_receipt(id) }

  edit download = @download else return :fetching
  whole = download.finish() else return :fetching
  @last_handed_over = id
  :over(:handed_over(whole))
}

fn Collection.order_to_fetch(edit self, turn: TurnNumber, fetched: [u8], plan: PlanName?) -> Order {
  require fetched.size <= max_log

  move = @tactics.next_move(@heard, @has_sounded, has_plan: plan is not none)
  request = PieceRequest {
    turn,
    offset: fetched.size,
    plan,
    fallback_size: @tactics.fallback_size,
    start_check: piece.check_of(fetched),
  }

  match move {
    :ask_by_maps | :retry_by_maps => :ask(request)
    :ask_in_fallback => :ask(PieceRequest { ..request, plan: none })
    :ask_for_sounding => :ask_for_sounding
    :offer_maps => :offer_maps
  }
}

// A receipt gets no answer, so the tactics start afresh, and don't take that for a loss.
fn Collection.order_receipt(edit self, id: LogId) -> Order {
  @tactics = Tactics()
  :send_receipt(id)
}

// Returns the collection with one more turn counted and open, or none if it's time to give up.
fn Collection.with_turn(self, turn: TurnNumber, order: Order, held: LogSize) -> Collection? {
  tally = try @tally.with_turn(held, is_sounding: order is :ask_for_sounding)
  Collection { tally, tactics: @tactics, open_turn: turn }
}

fn Collection.end(self, take outcome: Outcome) -> Order {
  :end(Ending { outcome, turns: @tally.turns, soundings: @tally.soundings })
}
