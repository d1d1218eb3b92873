// What the hub knows about one meter's logs, and the collection that it's running, if any.

must not panic

import ./download { Download }
import ./log { LogId, LogSize, MeterLog, max_log }
import ./piece { Answer, Piece, PieceRequest, TurnNumber }
import ./plan { PlanName }
import ./tactics { Heard, Tactics }
import ./tally { Patience, Tally }

pub type Collector {
  // This outlasts a collection, so that the next one can carry on from it. A whole log stays until
  // it's confirmed, so handing it over again only takes the meter's word that it still has it.
  pub readonly download: Download? = none,
  pub readonly last_handed_over: LogId? = none,
  pub readonly last_confirmed: LogId? = none,
  collection: Collection? = none,
}
  // Any bytes that it holds are of the log that it last heard of, and that isn't the confirmed one.
  claim if @download is some(download) {
    download.id != @last_confirmed
      and if @collection?.reply is some(reply) { reply.log == download.id }
  }

type Collection {
  tally: Tally,
  tactics: Tactics = Tactics(),

  // The latest turn, until it's answered.
  open_turn: TurnNumber? = none,

  // What the hub has heard from the meter since that turn began.
  reply: Reply? = none,
  heard: Heard = :nothing,
  has_sounded: Bool = false,
}

// Which log an answer said that the meter has, if any. The piece's bytes go in the download.
pub data Reply { log: LogId? }

// `gave_up` has how many of the log's bytes the hub is keeping for the next collection.
pub type Outcome = handed_over(MeterLog) | nothing_new | gave_up(LogSize)

pub data Ending { outcome: Outcome, turns: Size, soundings: Size }

// What the hub is to do in a turn.
pub type Order =
  | ask(PieceRequest)
  | ask_for_sounding
  | offer_maps
  | send_receipt(LogId)
  | end(Ending)

pub fn Collector.new() -> Collector { Collector {} }

inline fn Collector.fetched(self) -> [u8] {
  if @download is some(download) { download.bytes } else { [] }
}

pub spec fn Collector.turns_left(self) -> Int? { (try @collection).tally.turns_left() }

pub spec fn Collector.open_turn(self) -> TurnNumber? { @collection?.open_turn }

pub spec fn Collector.reply(self) -> Reply? { @collection?.reply }

pub spec fn Collector.has_no_wrong_byte_of(self, log: MeterLog) -> Bool {
  if @download is some(download) { download.has_no_wrong_byte_of(log) }
}

pub fn Collector.start(edit self, patience: Patience) {
  @collection = Collection { tally: Tally(patience) }
}

// Returns false unless this is the last log that was handed over.
pub fn Collector.confirm(edit self, id: LogId) -> Bool {
  claim result == (old @last_handed_over == id)
  claim if result { @last_confirmed == id } else { identical(self, old self) }

  if @last_handed_over != id { return false }
  @last_confirmed = id
  if @download?.id == id { @download = none }
  true
}

// Takes the first answer to the latest turn, and returns false for any other. The meter made that
// one after the turn began, so it can't be about a log that the meter had only before.
pub fn Collector.hear(edit self, take answer: Answer, is_by_maps: Bool) -> Bool {
  edit collection = @collection else return false
  if collection.open_turn != answer.turn { return false }
  collection.open_turn = none
  collection.heard = if is_by_maps {
    :by_maps
  } else {
    :in_fallback(answer.piece?.bytes.size else 0)
  }

  collection.reply = Reply { log: answer.piece?.id }

  // The piece is kept at once, since this collection may be replaced before its next turn.
  @download = with_piece(@download.take(), take answer.piece, @last_confirmed)
  true
}

// Returns none if the meter has no log that's still wanted.
fn with_piece(take earlier: Download?, take answered: Piece?, confirmed: LogId?) -> Download? {
  piece = try answered
  if piece.id == confirmed { return none }
  var download = earlier else Download(piece.id)
  download.add(piece)
  download
}

pub fn Collector.hear_sounding(edit self) {
  if edit @collection is some(collection) { collection.has_sounded = true }
}

// Closes the latest turn, and decides on the next. `plan` is the name of the hub's plan for the
// meter. Returns none if no collection is running.
pub fn Collector.take_turn(edit self, turn: TurnNumber, plan: PlanName?) -> Order? {
  claim (result is none) == (old @collection is none)
  claim if result is none or result is some(:end(_)) {
    @collection is none
  } else {
    @turns_left() is some(left) and (old self).turns_left() == left + 1
  }

  claim @reply() is none and (@collection is none or @open_turn() == turn)
  claim if result is some(:ask(request)) {
    request.turn == turn and request.follows(@download?.bytes else [])
  }

  claim every log: MeterLog {
    if (old self).has_no_wrong_byte_of(log) { @has_no_wrong_byte_of(log) }
  }

  claim if result is some(:end(ending)) and ending.outcome is :handed_over(handed) {
    (old self).reply()?.log == LogId.of(handed) and every log: MeterLog {
      if (old self).has_no_wrong_byte_of(log) and LogId.of(log) == LogId.of(handed) {
        handed == log
      }
    }
  }

  claim @last_confirmed == old @last_confirmed
  claim if result is some(:send_receipt(id)) { @last_confirmed == id }
  claim if result is some(:end(ending)) and ending.outcome is :handed_over(log) {
    LogId.of(log) is some(id) and @last_handed_over == id and @last_confirmed != id
  } else {
    @last_handed_over == old @last_handed_over
  }

  var collection = try @collection.take()
  if collection.reply is some(reply) and @outcome_of(reply) is some(outcome) {
    return end(outcome, collection.tally)
  }

  held: LogSize = @fetched().size
  order = if collection.reply?.log is some(id) and id == @last_confirmed {
    collection.tactics = Tactics()
    Order.send_receipt(id)
  } else {
    collection.next_order(turn, @fetched(), plan)
  }

  tally = collection.tally.with_turn(held, is_sounding: order is :ask_for_sounding)
    else return end(:gave_up(held), collection.tally)
  @collection = Collection { tally, tactics: collection.tactics, open_turn: turn }
  order
}

fn Collection.next_order(edit self, turn: TurnNumber, fetched: [u8], plan: PlanName?) -> Order {
  require fetched.size <= max_log

  move = @tactics.next_move(@heard, @has_sounded, has_plan: plan is not none)
  request = PieceRequest {
    turn,
    offset: fetched.size,
    plan,
    fallback_size: @tactics.fallback_size,
    start_check: piece.check_of(fetched),
  }

  match move {
    :ask_by_maps | :retry_by_maps => :ask(request)
    :ask_in_fallback => :ask(PieceRequest { ..request, plan: none })
    :ask_for_sounding => :ask_for_sounding
    :offer_maps => :offer_maps
  }
}

// Returns an outcome if this answer ends the collection.
fn Collector.outcome_of(edit self, reply: Reply) -> Outcome? {
  id = reply.log else return :nothing_new
  edit download = try @download
  whole = try download.finish()
  @last_handed_over = id
  :handed_over(whole)
}

fn end(take outcome: Outcome, tally: Tally) -> Order {
  :end(Ending { outcome, turns: tally.turns, soundings: tally.soundings })
}
