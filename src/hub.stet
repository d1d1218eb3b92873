// The cooperative's end of the link. It measures each meter's line, draws up its plan, reads its
// frames, and collects its logs. Everything that it sends is in the fallback mode.

must not panic

import ./band { Slot, Symbol, slots }
import ./collector { Collector, Ending, Reply }
import ./download { Download }
import ./frame { Transmission }
import ./header { Address, Header, header_size }
import ./link { Link }
import ./loading { Margin }
import ./log { LogId, MeterLog }
import ./offer { Offer }
import ./piece { Answer, PieceRequest, TurnNumber }
import ./plan { Plan, Room }
import ./refusal { NoCollection, NotHandedOver, Refusal, TooLong }
import ./signal { heard }
import ./sounding { SoundingNumber }
import ./tally { Patience }

pub type Hub {
  pub readonly margin: Margin,

  // Save this after each `take_turn` and before its frame is sent, to give to `new` after a
  // restart.
  pub readonly next_turn: TurnNumber,
  links: Map<Address, Link>,
  collectors: Map<Address, Collector>,
}
  claim every _, link in @links { link.margin == @margin }
  claim every method { @margin == old @margin }

  // Nothing that's heard or confirmed gives a collection more turns.
  claim every pub method except [collect, take_turn, forget] {
    every meter: Address { @turns_left(meter) == (old self).turns_left(meter) }
  }

  // Only `receive` brings bytes in, moves them, or puts them under another id.
  claim every pub method except [receive] {
    every meter: Address, log: MeterLog {
      if (old self).has_no_wrong_byte_of(meter, log) { @has_no_wrong_byte_of(meter, log) }
    }
  }

  claim every pub method except [take_turn] { @next_turn == old @next_turn }

  // Only `confirm` makes a log confirmed, and only `take_turn` hands one over.
  claim every pub method except [confirm, forget] {
    every meter: Address { @last_confirmed(meter) == (old self).last_confirmed(meter) }
  }

  claim every pub method except [take_turn, forget] {
    every meter: Address {
      @last_handed_over(meter) == (old self).last_handed_over(meter)
    }
  }

// After `sounded`, the meter is waiting for an offer. After `answered`, its collection is ready for
// the next turn.
pub type HubEvent = reading(Reading) | sounded(Address) | answered(Address)

pub type Turn = send(Transmission) | ended(Ending)

pub data Reading { meter: Address, bytes: List<u8>, is_in_fallback: Bool }

pub fn Hub.new(margin: Margin = 3, first_turn: TurnNumber = 0) -> Hub {
  claim result.margin == margin and result.next_turn == first_turn
  claim every meter: Address { result.collector(meter) is none }

  Hub { margin, next_turn: first_turn, links: Map(), collectors: Map() }
}

// Returns what came of the meter's latest sounding.
pub fn Hub.link(self, meter: Address) -> read Link? { @links.get(meter) }

spec fn Hub.collector(self, meter: Address) -> Collector? { @collectors.get(meter) }

spec fn Hub.download(self, meter: Address) -> Download? { @collector(meter)?.download }

spec fn Hub.last_handed_over(self, meter: Address) -> LogId? { @collector(meter)?.last_handed_over }

spec fn Hub.last_confirmed(self, meter: Address) -> LogId? { @collector(meter)?.last_confirmed }

// A bound on the turns that a meter's collection has left, or none if none is running.
pub spec fn Hub.turns_left(self, meter: Address) -> Int? { (try @collector(meter)).turns_left() }

// The number that an answer has to have, and what the one that was taken in this turn said.
spec fn Hub.open_turn(self, meter: Address) -> TurnNumber? { (try @collector(meter)).open_turn() }

spec fn Hub.reply(self, meter: Address) -> Reply? { (try @collector(meter)).reply() }

spec fn Hub.has_no_wrong_byte_of(self, meter: Address, log: MeterLog) -> Bool {
  if @collector(meter) is some(collector) { collector.has_no_wrong_byte_of(log) }
}

spec fn Hub.has_same_collectors(self, before: Hub, but: Address) -> Bool {
  every other: Address {
    other == but or identical(@collector(other), before.collector(other))
  }
}

pub fn Hub.forget(edit self, meter: Address) {
  claim @collector(meter) is none and @has_same_collectors(old self, but: meter)
  claim @link(meter) is none
  claim every other: Address {
    other == meter or identical(@links.get(other), (old @links).get(other))
  }

  _ = @links.swap_remove(meter)
  _ = @collectors.swap_remove(meter)
}

// Makes a frame that gives a meter the hub's plan for it, or that tells it to use the fallback mode
// if the hub has none. It's always safe to send this again.
pub fn Hub.offer(self, meter: Address, start: Slot = 0) -> Transmission {
  claim result.is_new(meter, :offer, start) and result.plan is none
  claim if @link(meter) is some(link) and link.plan is some(plan) {
    Offer { plan, answers: link.sounding_number }.is_encoded_by(result.payload())
  } else {
    result.payload().is_empty()
  }

  payload = if @link(meter) is some(link) and link.plan is some(plan) {
    Offer { plan, answers: link.sounding_number }.encode()
  } else {
    []
  }

  frame.in_fallback(meter, :offer, payload, start)
}

pub fn Hub.ask_for_sounding(self, meter: Address, start: Slot = 0) -> Transmission {
  claim result.is_new(meter, :sounding_request, start) and result.plan is none
  claim result.payload().is_empty()

  frame.in_fallback(meter, :sounding_request, [], start)
}

// Makes a frame that carries the caller's own bytes to a meter, such as a request for a reading.
pub fn Hub.send(self, meter: Address, command: [u8], start: Slot = 0) -> Transmission
    fails TooLong {
  claim fails == (command.size > 4095)
  claim if succeeds {
    result.is_new(meter, :command, start) and result.payload() == command
  }

  frame.check_size(command)
  frame.in_fallback(meter, :command, command, start)
}

// Starts a collection of the meter's log, in place of any that's running. It gives up after
// `patience` turns in a row that bring no more of the log.
pub fn Hub.collect(edit self, meter: Address, patience: Patience = 40) {
  claim @turns_left(meter) is not none

  // It keeps every byte, but has heard nothing from the meter, and takes no answer to an old turn.
  claim identical(@download(meter), (old self).download(meter))
  claim @reply(meter) is none and @open_turn(meter) is none
  claim identical(@links, old @links) and @has_same_collectors(old self, but: meter)

  @collectors.get_or_insert(meter, Collector()).start(patience)
}

// Returns the next frame of the meter's collection, or how that ended. Give any answer to `receive`
// first. Calling this without one is how the hub is told that none came.
pub fn Hub.take_turn(edit self, meter: Address, start: Slot = 0) -> Turn fails NoCollection {
  claim identical(@links, old @links) and @has_same_collectors(old self, but: meter)

  // Each turn ends the collection, or uses up one of the turns that it has left.
  claim fails == ((old self).turns_left(meter) is none)
  claim if succeeds and result is :send(_) {
    @turns_left(meter) is some(left) and left >= 0 and (old self).turns_left(meter) == left + 1
  } else {
    @turns_left(meter) is none
  }

  // Its frames are in the fallback mode, and a receipt is only ever for the confirmed log.
  claim if succeeds and result is :send(sent) {
    sent.is_new(meter, sent.header.kind, start)
      and sent.plan is none
      and if sent.header.kind == :receipt {
        @last_confirmed(meter) is some(id) and sent.payload() == id.encode()
      }
  }

  // Each turn has a new number, and begins with no answer.
  claim if succeeds {
    @next_turn == (old @next_turn + 1) % (1 << 32) and @reply(meter) is none
  }

  // A request has that number, asks for what follows the hub's bytes, and is one that a meter
  // takes.
  claim if succeeds and result is :send(sent) {
    @open_turn(meter) == old @next_turn and match sent.header.kind {
      :piece_request => PieceRequest.decode(sent.payload()) is some(request)
        and request.turn == old @next_turn
        and request.follows(@download(meter)?.bytes else [])
        and sent.payload() == request.encode()
      :sounding_request => sent.payload().is_empty()
      else => sent.header.kind is :offer | :receipt
    }
  }

  // A log that's handed over is the one that the latest turn's answer named. If the pieces with its
  // id were from one log, it's that log, byte for byte.
  claim if succeeds and result is :ended(ending) and ending.outcome is :handed_over(handed) {
    (old self).reply(meter)?.log == LogId.of(handed) and every log: MeterLog {
      if (old self).has_no_wrong_byte_of(meter, log) and LogId.of(log) == LogId.of(handed) {
        handed == log
      }
    }
  }

  // The confirmed log is never handed over again.
  claim if succeeds and result is :ended(ending) and ending.outcome is :handed_over(log) {
    LogId.of(log) is some(id) and @last_handed_over(meter) == id and @last_confirmed(meter) != id
  } else {
    @last_handed_over(meter) == (old self).last_handed_over(meter)
  }

  plan = @link(meter)?.plan?.name()
  edit collector = @collectors.get(meter) else fail NoCollection { meter }
  order = collector.take_turn(@next_turn, plan) else fail NoCollection { meter }
  @next_turn = @next_turn +% 1
  match take order {
    :ask(request) => :send(frame.in_fallback(meter, :piece_request, request.encode(), start))
    :ask_for_sounding => :send(@ask_for_sounding(meter, start))
    :offer_maps => :send(@offer(meter, start))
    :send_receipt(id) => :send(receipt(meter, id, start))
    :end(ending) => :ended(ending)
  }
}

// Call this once the log is safely stored. It makes the receipt, which lets the meter drop those
// bytes. If that's lost, the next collection sends it again, unless the log has grown.
pub fn Hub.confirm(edit self, meter: Address, log: MeterLog, start: Slot = 0) -> Transmission
    fails NotHandedOver {
  claim succeeds == (LogId.of(log) is some(id) and (old self).last_handed_over(meter) == id)
  claim identical(@links, old @links) and @has_same_collectors(old self, but: meter)
  claim if fails { identical(@collector(meter), (old self).collector(meter)) }
  claim if succeeds {
    LogId.of(log) is some(id)
      and @last_confirmed(meter) == id
      and result.is_new(meter, :receipt, start)
      and result.plan is none
      and result.payload() == id.encode()
  }

  id = LogId.of(log) else fail NotHandedOver { meter }
  edit collector = @collectors.get(meter) else fail NotHandedOver { meter }
  if not collector.confirm(id) { fail NotHandedOver { meter } }
  receipt(meter, id, start)
}

fn receipt(meter: Address, id: LogId, start: Slot) -> Transmission {
  frame.in_fallback(meter, :receipt, id.encode(), start)
}

// Reads one frame. If it's refused, the rest of its symbols may be left unread.
pub fn Hub.receive<S: Iterator of Symbol>(edit self, take signal: S) -> HubEvent
    fails Refusal | S.Failure {
  // Only a whole sounding or an answer changes anything, and only a sounding changes a link, which
  // is its own meter's.
  claim if fails or result is :reading(_) { identical(self, old self) }
  claim if fails or result is not :sounded(_) { identical(@links, old @links) }
  claim if succeeds and result is :sounded(meter) {
    every other: Address {
      other == meter or identical(@links.get(other), (old @links).get(other))
    }
  }

  // Whatever the signal, a frame that names an unknown map is refused before its body is read.
  claim every frame.read_header returned header {
    if (old self).is_unknown_map(header) {
      fails Refusal.unknown_map(meter) and meter == header.meter and heard().size == header_size
    }
  }

  // A reading is from the meter in the header, and has just the bytes that passed the checksum.
  claim if succeeds and result is :reading(reading) {
    last frame.read_header returned header
      and header.kind == :reading
      and reading.meter == header.meter
      and reading.is_in_fallback == (header.plan is none)
      and last frame.checked_payload(header, _, _) returned payload
      and reading.bytes == payload
  }

  // So is an answer, and it's only taken if it's for the latest turn of that meter's collection.
  claim if succeeds and result is :answered(meter) {
    last frame.read_header returned header
      and header.kind == :piece
      and header.meter == meter
      and last frame.checked_payload(header, _, _) returned payload
      and Answer.decode(payload) is some(answer)
      and answer.turn == (old self).open_turn(meter)
      and @reply(meter) == Reply { log: answer.piece?.id }
      and @has_same_collectors(old self, but: meter)
  }

  // If its piece comes next, the hub keeps that and all that it had, however the log has grown.
  claim if succeeds and result is :answered(meter) and (old self).download(meter) is some(earlier) {
    last frame.checked_payload returned payload
      and if Answer.decode(payload)?.piece is some(piece) and earlier.is_followed_by(piece) {
        piece.id == @last_confirmed(meter) or @download(meter)?.bytes == earlier.bytes + piece.bytes
      }
  }

  // So the hub holds no wrong byte of a log, unless that answer has one, or carries on from bytes
  // that aren't the log's.
  claim every meter: Address, log: MeterLog {
    is_answer_right = if succeeds and result == :answered(meter) {
      last frame.checked_payload returned payload
        and Answer.decode(payload) is some(answer)
        and answer.has_no_wrong_byte_of(log)
        and not ((old self).download(meter) is some(earlier)
          and answer.piece is some(piece)
          and earlier.is_wrongly_carried_into(log, piece))
    }

    if (old self).has_no_wrong_byte_of(meter, log) and is_answer_right {
      @has_no_wrong_byte_of(meter, log)
    }
  }

  // If a reading names a plan, that checksum covered the whole of the hub's own plan for that
  // meter.
  claim if succeeds and result is :reading(reading) and not reading.is_in_fallback {
    @link(reading.meter) is some(link)
      and link.plan is some(plan)
      and last frame.checked_payload(_, _, plan.checksum()) returned _
  }

  // A legible reading arrives as it was sent, in the fallback mode or by the hub's own plan.
  claim every sent: Transmission {
    if sent.is_heard_in(heard()) and (old self).can_read(sent) {
      succeeds
        and result is :reading(reading)
        and reading.meter == sent.header.meter
        and reading.bytes == sent.payload()
    }
  }

  claim every sent: Transmission {
    if sent.is_heard_in(heard()) and (old self).is_unknown_map(sent.header) {
      fails Refusal.unknown_map(_)
    }
  }

  // The link that it stores has this sounding's measurements, and the room and the number that the
  // meter stated. Those and the header take one mains cycle, so the known symbols begin in the same
  // slot.
  claim if succeeds and result is :sounded(meter) {
    last frame.read_header returned header
      and header.kind == :sounding
      and header.meter == meter
      and @link(meter) is some(link)
      and heard().size == slots + sounding.symbol_count
      and link.survey.is_measured_from(heard()[slots..], header.start)
      and last frame.checked_payload(header, _, _) returned payload
      and sounding.states(payload, link.room, link.sounding_number)
  }

  // A legible sounding is accepted if it isn't cut short, however noisy its known symbols are.
  claim every sent: Transmission, room: Room, number: SoundingNumber {
    is_sounding = sent.header.kind == :sounding and sounding.states(sent.payload(), room, number)
    if is_sounding and sent.is_heard_in(heard()) and not heard().has(none) {
      succeeds
        and result == :sounded(sent.header.meter)
        and @link(sent.header.meter) is some(link)
        and link.room == room
        and link.sounding_number == number
    }
  }

  var rest = take signal
  header = frame.read_header(edit rest)
  @receive_body(edit rest, header)
}

fn Hub.receive_body<S: Iterator of Symbol>(edit self, edit signal: S, header: Header) -> HubEvent
    fails Refusal | S.Failure {
  // A frame that names an unknown map is refused, before any of its body is read.
  claim if (old self).is_unknown_map(header) {
    fails Refusal.unknown_map(_) and identical(signal, old signal)
  }

  match header.kind {
    :reading => {
      bytes = @read_payload(edit signal, header)
      :reading(Reading { meter: header.meter, bytes, is_in_fallback: header.plan is none })
    }
    :piece => {
      @accept_answer(header, @read_payload(edit signal, header))
      :answered(header.meter)
    }
    :sounding => {
      @links[header.meter] = read_sounding(edit signal, header, @margin)
      if edit @collectors.get(header.meter) is some(collector) { collector.hear_sounding() }
      :sounded(header.meter)
    }
    :command | :offer | :sounding_request | :receipt | :piece_request => fail Refusal.not_for_us
  }
}

pub spec fn Hub.can_read(self, sent: Transmission) -> Bool {
  by_our_plan =
    @link(sent.header.meter) is some(link) and link.plan is some(plan) and sent.is_spread_by(plan)
  sent.header.kind == :reading and (sent.plan is none or by_our_plan)
}

pub spec fn Hub.is_unknown_map(self, header: Header) -> Bool {
  header.plan is some(name)
    and not (@link(header.meter) is some(link) and link.plan is some(plan) and plan.name() == name)
}

fn Hub.read_payload<S: Iterator of Symbol>(self, edit signal: S, header: Header) -> List<u8>
    fails Refusal | S.Failure {
  meter = header.meter
  if header.plan is none {
    frame.read_in_fallback(edit signal, header)
  } else if @link(meter) is some(link) and link.plan is some(plan) and plan.name() == header.plan {
    frame.read_by_plan(edit signal, header, plan)
  } else {
    fail Refusal.unknown_map(meter)
  }
}

fn Hub.accept_answer(edit self, header: Header, payload: [u8]) fails Refusal {
  answer = Answer.decode(payload) else fail :malformed(header.meter)
  edit collector = @collectors.get(header.meter) else fail :stale_answer(header.meter)
  if not collector.hear(answer, is_by_maps: header.plan is not none) {
    fail :stale_answer(header.meter)
  }
}

fn read_sounding<S: Iterator of Symbol>(edit signal: S, header: Header, margin: Margin) -> Link
    fails Refusal | S.Failure {
  proved require header.plan is none

  meter = header.meter
  payload = frame.read_in_fallback(edit signal, header)
  [stated_room, _, _] = payload else fail Refusal.malformed(meter)
  room = Room.of(stated_room) else fail Refusal.malformed(meter)
  survey =
    sounding.measure(edit signal, frame.sounding_start(header)) else fail Refusal.cut_short(meter)
  Link(survey, margin, room, sounding_number: payload.load_le16(1))
}
