// A meter's end of the link. All that it stores is one plan, one log, that log's size at its latest
// answer, and the number of its latest sounding.

must not panic

import ./band { Slot, Symbol }
import ./frame { Transmission }
import ./header { Address, Header, Kind, PayloadSize, header_size, max_payload }
import ./held_log { HeldLog }
import ./log { LogId, LogNumber, LogSize, MeterLog, id_size }
import ./mapped
import ./offer { Offer, offer_size }
import ./piece { Answer, PieceRequest, request_size }
import ./plan { Plan, Room }
import ./refusal { AdditionRefusal, LogRefusal, Refusal, TooLong }
import ./signal { heard }
import ./sounding { SoundingNumber }

pub type Meter {
  pub readonly address: Address,
  pub readonly room: Room,

  // The longest command that the meter will take, in bytes.
  pub readonly max_command: PayloadSize,

  // Save this after each `sound` and before its frame is sent, to give to `new` after a power cut.
  pub readonly next_sounding: SoundingNumber,

  // This is none if the meter hasn't sounded since it was made.
  pub readonly latest_sounding: SoundingNumber? = none,

  // With no plan, readings go in the fallback mode.
  pub readonly plan: Frozen<Plan>? = none,

  held: HeldLog = HeldLog(),
}
  claim if @plan is some(plan) { plan.maps.size <= @room and plan.is_worth_using() }
  claim every method {
    @address == old @address and @room == old @room and @max_command == old @max_command
  }

  // Maps only come in by `receive`, and never outlast the sounding that they answer.
  claim every pub method except [receive] {
    @plan is none or (identical(@plan, old @plan) and @latest_sounding == old @latest_sounding)
  }

  // Only `keep` brings a log in, only `add_to_log` changes it, and only `receive` lets one go.
  claim every pub method except [keep, add_to_log, receive] { @log() == (old self).log() }

  // Only an answer lets a receipt be for less than the whole log.
  claim every pub method except [answer, receive] { @answered() == (old self).answered() }

  // Until a receipt comes, a log keeps its number and every byte that it has had.
  claim every pub method except [receive] {
    if (old self).log() is some(earlier) {
      @log() is some(log)
        and log.number == earlier.number
        and log.bytes.slice(0, earlier.bytes.size) == earlier.bytes
    }
  }

pub type MeterEvent =
  | command(List<u8>)
  | maps_changed
  | sounding_wanted
  | piece_wanted(PieceRequest)
  | log_released(LogNumber)   // The hub's caller has stored it, and the meter can take the next.
  | log_continued(LogNumber)  // Its start is stored, and the rest is now the log with this number.

pub fn Meter.new(
  address: Address,
  room: Room,
  first_sounding: SoundingNumber = 0,
  max_command: PayloadSize = max_payload,
) -> Meter {
  claim result.address == address and result.room == room and result.plan is none
  claim result.next_sounding == first_sounding and result.latest_sounding is none
  claim result.max_command == max_command and result.log() is none

  Meter { address, room, max_command, next_sounding: first_sounding }
}

// Gives the meter a log, which it keeps until it hears the hub's receipt for it.
pub fn Meter.keep(edit self, take log: MeterLog) fails LogRefusal {
  claim succeeds == ((old self).log() is none and (old log).bytes.size <= 65_535)
  claim if succeeds { @log() == old log } else { identical(self, old self) }

  @held.keep(log)
}

// Adds bytes to the end of the meter's log, and returns how many more it has room for. If a
// receipt then comes for the log as it was at the latest answer, these bytes stay as the next log.
pub fn Meter.add_to_log(edit self, bytes: [u8]) -> LogSize fails AdditionRefusal {
  claim if (old self).log() is some(earlier) {
    if earlier.bytes.size + bytes.size > 65_535 {
      fails AdditionRefusal.log_too_long
    } else {
      succeeds
        and @log() is some(log)
        and log.bytes == earlier.bytes + bytes
        and result == 65_535 - log.bytes.size
    }
  } else {
    fails AdditionRefusal.no_log
  }

  claim if fails or bytes.is_empty() { identical(self, old self) }
  claim identical(self, Meter { ..old self, held: @held })

  @held.add(bytes)
}

pub fn Meter.log(self) -> read MeterLog? { @held.log() }

// The size that the log had at the meter's latest answer, or none if it hasn't been in one.
spec fn Meter.answered(self) -> LogSize? { @held.answered() }

// Makes a frame that carries a reading, by the meter's plan if it has one. The frame has to go on
// the wire in the slot `start`.
pub fn Meter.send(self, reading: [u8], start: Slot = 0) -> Transmission fails TooLong {
  claim fails == (reading.size > 4095)
  claim if succeeds { result.is_new(@address, :reading, start) }
  claim if succeeds {
    identical(result.plan, @plan) and result.payload() == reading
  }

  plan = @plan else return @send_in_fallback(reading, start)
  frame.check_size(reading)
  frame.by_plan(@address, :reading, reading, start, plan)
}

// Like `send`, but in the slow mode that needs no map, whatever plan the meter has.
pub fn Meter.send_in_fallback(self, reading: [u8], start: Slot = 0) -> Transmission fails TooLong {
  claim fails == (reading.size > 4095)
  claim if succeeds { result.is_new(@address, :reading, start) }
  claim if succeeds { result.plan is none and result.payload() == reading }

  frame.check_size(reading)
  frame.in_fallback(@address, :reading, reading, start)
}

// Makes a frame that the hub measures the line by, and that tells it the meter's room. Send it
// only once, since the answers to two copies can't be told apart. To try again, make another.
//
// The meter drops its plan, and uses the fallback mode until the hub's offer comes. So if the offer
// is lost, the meter isn't left with maps that the new measurement has ruled out, and neither end
// ever has to hold two plans.
pub fn Meter.sound(edit self, start: Slot = 0) -> Transmission {
  claim @plan is none and @latest_sounding == old @next_sounding
  claim @next_sounding == (old @next_sounding + 1) % 65_536
  claim result.is_new(@address, :sounding, start)
  claim result.plan is none and sounding.states(result.payload(), @room, old @next_sounding)

  number = @next_sounding
  @plan = none
  @latest_sounding = number
  @next_sounding = number +% 1

  [low, high] = number.le_bytes()
  frame.in_fallback(@address, :sounding, [u8(@room), low, high], start)
}

// Makes the frame that the hub is waiting for after this event, if there is one. That may be a
// sounding, so save `next_sounding` before it's sent.
pub fn Meter.answer(edit self, event: MeterEvent, start: Slot = 0) -> Transmission? {
  // A piece is from the log that the meter has now, and says which turn it answers.
  claim if event is :piece_wanted(request) {
    identical(self, Meter { ..old self, held: @held })
      and @answered() == @log()?.bytes.size
      and result is some(sent)
      and sent.is_new(@address, :piece, start)
      and (sent.plan is none or identical(sent.plan, @plan))
      and Answer.decode(sent.payload()) is some(answer)
      and answer.turn == request.turn
      and if @log() is some(log) {
        answer.piece is some(piece)
          and piece.is_from(log)
          and piece.offset == offset_for(request, log)
      } else {
        answer.piece is none
      }
  } else {
    @answered() == (old self).answered()
      and result?.header.kind == if event is :sounding_wanted { some(Kind.sounding) } else { none }
  }

  match event {
    :sounding_wanted => @sound(start)
    :piece_wanted(request) => @send_piece(request, start)
    :command(_) | :maps_changed | :log_released(_) | :log_continued(_) => none
  }
}

spec fn offset_for(request: PieceRequest, log: MeterLog) -> Int {
  if request.follows(log.bytes.first_items(request.offset)) { request.offset } else { 0 }
}

fn Meter.send_piece(edit self, request: PieceRequest, start: Slot) -> Transmission {
  if @plan is some(plan) and plan.name() == request.plan {
    frame.by_plan(@address, :piece, @held.answer(request, piece.size_by(plan)), start, plan)
  } else {
    frame.in_fallback(@address, :piece, @held.answer(request, request.fallback_size), start)
  }
}

// Reads one frame. If it's refused, the rest of its symbols may be left unread.
pub fn Meter.receive<S: Iterator of Symbol>(edit self, take signal: S) -> MeterEvent
    fails Refusal | S.Failure {
  claim if fails or result is not :maps_changed | :log_released(_) | :log_continued(_) {
    identical(self, old self)
  }

  claim @latest_sounding == old @latest_sounding and @next_sounding == old @next_sounding

  // Whatever the signal, it keeps every byte unless it reads a receipt for a log that holds it.
  claim if succeeds and result is :log_released(_) | :log_continued(_) {
    last frame.read_header returned header
      and header.kind == :receipt
      and last frame.read_in_fallback returned receipt
      and @has_acted_on(receipt, before: old self, event: result)
      and identical(@plan, old @plan)
  } else {
    identical(@held, old @held)
  }

  // Whatever the signal, a meter accepts only the hub's frames to it, in the fallback mode.
  claim never uses mapped.receive
  claim if succeeds {
    last frame.read_header returned header
      and header.plan is none
      and @is_addressed_by(header)
      and (result is :maps_changed) == (header.kind == :offer)
  }

  // It takes exactly the plan that it read, and only in answer to its latest sounding. It never
  // reads one that's too large for it.
  claim if succeeds and result is :maps_changed {
    last frame.read_in_fallback returned offer and @holds(offer)
  }

  claim before frame.read_in_fallback(_, header) {
    header.kind != :offer or header.size <= offer_size(old @room)
  }

  // A command that's over the limit is refused from its header, and no memory is set aside for it.
  claim every frame.read_header returned header {
    if (old self).is_over_limit(header) {
      fails Refusal.command_too_long and heard().size == header_size
    }
  }

  claim before frame.read_in_fallback(_, header) {
    header.kind != :command or header.size <= old @max_command
  }

  claim if succeeds and result is :command(command) { command.size <= @max_command }

  // So is any other frame that announces more than the hub ever puts in one.
  claim every frame.read_header returned header {
    if (old self).is_overfull(header) { fails Refusal.malformed(_) and heard().size == header_size }
  }

  claim before frame.read_in_fallback(_, header) { not (old self).is_overfull(header) }

  // If a frame is legible, the meter does as it says.
  claim every sent: Transmission {
    if sent.is_heard_in(heard()) {
      if not @is_addressed_by(sent.header) {
        fails Refusal.not_for_us
      } else if @is_over_limit(sent.header) {
        fails Refusal.command_too_long
      } else if @is_overfull(sent.header) {
        fails Refusal.malformed(_)
      } else if sent.header.kind == :command {
        succeeds and result is :command(command) and command == sent.payload()
      } else if sent.header.kind == :sounding_request {
        succeeds and result is :sounding_wanted
      } else if sent.header.kind == :piece_request {
        every request: PieceRequest {
          if sent.payload() == request.encode() { succeeds and result == :piece_wanted(request) }
        }
      } else if sent.header.kind == :receipt {
        succeeds == (old self).takes_receipt(sent.payload())
          and if succeeds { result is :log_released(_) | :log_continued(_) }
      } else if @can_hold(sent.payload()) {
        succeeds and result is :maps_changed and @holds(sent.payload())
      } else if @is_stale(sent.payload()) {
        fails Refusal.stale_offer
      } else {
        fails
      }
    }
  }

  var rest = take signal
  header = frame.read_header(edit rest)
  @check(header)
  payload = frame.read_in_fallback(edit rest, header)
  match header.kind {
    :command => :command(payload)
    :sounding_request => :sounding_wanted
    :offer => {
      @accept_offer(payload)
      :maps_changed
    }
    :receipt => @accept_receipt(payload)
    :piece_request =>
      :piece_wanted(PieceRequest.decode(payload) else fail Refusal.malformed(@address))
    :reading | :sounding | :piece => never
  }
}

pub spec fn Meter.is_addressed_by(self, header: Header) -> Bool {
  header.meter == @address
    and header.kind is :command | :offer | :sounding_request | :receipt | :piece_request
}

pub spec fn Meter.is_over_limit(self, header: Header) -> Bool {
  header.meter == @address and header.kind == :command and header.size > @max_command
}

// A receipt is 14 bytes, and a request for a piece is 12. They're written out, and not taken from
// the constants that `check` uses, so that a slip in one of those breaks the proof.
pub spec fn Meter.is_overfull(self, header: Header) -> Bool {
  header.meter == @address and match header.kind {
    :sounding_request => header.size > 0
    :receipt => header.size > 14
    :piece_request => header.size > 12
    else => false
  }
}

// Whether this is the receipt for the log as it stood when it had this size.
spec fn Meter.is_receipt_for(self, receipt: [u8], size: Int) -> Bool {
  @log() is some(log)
    and log.bytes.slice(0, size) is some(bytes)
    and size <= 65_535
    and receipt == LogId(log.number, bytes).encode()
}

pub spec fn Meter.takes_receipt(self, receipt: [u8]) -> Bool {
  (@log() is some(log) and @is_receipt_for(receipt, log.bytes.size))
    or (@answered() is some(size) and @is_receipt_for(receipt, size))
}

// Whether the meter has let go of just the bytes that the receipt is for, and the event says so.
spec fn Meter.has_acted_on(self, receipt: [u8], before: Meter, event: MeterEvent) -> Bool {
  earlier = before.log() else return false
  @answered() is none and match event {
    :log_released(number) => before.is_receipt_for(receipt, earlier.bytes.size)
      and number == earlier.number
      and @log() is none
    :log_continued(number) => before.answered() is some(size)
      and before.is_receipt_for(receipt, size)
      and number == (earlier.number + 1) % (1 << 32)
      and @log() is some(rest)
      and rest.number == number
      and not rest.bytes.is_empty()
      and earlier.bytes.slice(size, earlier.bytes.size) == rest.bytes
    else => false
  }
}

pub spec fn Meter.holds(self, payload: [u8]) -> Bool {
  plan = @plan else return payload.is_empty()
  @latest_sounding is some(answers) and Offer { plan, answers }.is_encoded_by(payload)
}

pub spec fn Meter.can_hold(self, payload: [u8]) -> Bool {
  payload.is_empty() or any offer: Offer {
    offer.is_encoded_by(payload) and @can_use(offer.plan) and offer.answers == @latest_sounding
  }
}

pub spec fn Meter.is_stale(self, payload: [u8]) -> Bool {
  any offer: Offer {
    offer.is_encoded_by(payload) and @can_use(offer.plan) and offer.answers != @latest_sounding
  }
}

spec fn Meter.can_use(self, plan: Plan) -> Bool {
  plan.maps.size <= @room and plan.is_worth_using()
}

fn Meter.check(self, header: Header) fails Refusal {
  // A meter reads nothing but the fallback mode.
  claim if succeeds { header.plan is none and header.meter == @address }

  if header.kind.is_from_meter or header.meter != @address { fail :not_for_us }

  // These come before the body is read, so that it can't fill the memory on its way in.
  if header.kind == :offer and header.size > offer_size(@room) { fail :too_many_maps }
  if header.kind == :command and header.size > @max_command { fail :command_too_long }
  if header.kind == :sounding_request and header.size > 0 { fail :malformed(@address) }
  if header.kind == :receipt and header.size > id_size { fail :malformed(@address) }
  if header.kind == :piece_request and header.size > request_size { fail :malformed(@address) }
}

// An empty offer says to use the fallback mode, which is safe whatever the line is like.
fn Meter.accept_offer(edit self, payload: [u8]) fails Refusal {
  proved require payload.size <= offer_size(@room)

  claim succeeds == @can_hold(payload)
  claim if succeeds { @holds(payload) }
  claim if @is_stale(payload) { fails Refusal.stale_offer }

  if payload.is_empty() {
    @plan = none
    return
  }

  offer = Offer.decode(payload) else fail :malformed(@address)
  if not offer.plan.is_worth_using() { fail :malformed(@address) }
  if offer.answers != @latest_sounding { fail :stale_offer }
  @plan = Frozen.of(offer.plan)
}

fn Meter.accept_receipt(edit self, payload: [u8]) -> MeterEvent fails Refusal {
  claim succeeds == (old self).takes_receipt(payload)
  claim if succeeds {
    @has_acted_on(payload, before: old self, event: result)
  } else {
    identical(@held, old @held)
  }

  id = LogId.decode(payload) else fail :malformed(@address)
  if not @held.release(id) { fail :stale_receipt }
  if @log() is some(rest) { :log_continued(rest.number) } else { :log_released(id.number) }
}
