// A meter's end of the link. All that it stores is one plan, one log, that log's size at its latest
// answer, and the number of its latest sounding. How it reads a frame is in meter/receiving.stet.

must not panic

part meter/receiving

import ./band { Slot, Symbol }
import ./frame { Transmission }
import ./header { Address, Header, Kind, PayloadSize, header_size, max_payload }
import ./held_log { HeldLog }
import ./log { LogId, LogNumber, LogSize, MeterLog, id_size }
import ./mapped
import ./offer { Offer, offer_size }
import ./piece { Answer, PieceRequest, request_size }
import ./plan { Plan, Room }
import ./refusal { AdditionRefusal, LogRefusal, Refusal, TooLong }
import ./signal { heard }
import ./sounding { SoundingNumber }

pub type Meter {
  pub readonly address: Address,
  pub readonly room: Room,

  // The longest command that the meter will take, in bytes.
  pub readonly max_command: PayloadSize,

  // Save this after each `sound` and before its frame is sent, to give to `new` after a power cut.
  pub readonly next_sounding: SoundingNumber,

  // This is none if the meter hasn't sounded since it was made.
  pub readonly latest_sounding: SoundingNumber? = none,

  // With no plan, readings go in the fallback mode.
  pub readonly plan: Frozen<Plan>? = none,

  held: HeldLog = HeldLog(),
}
  claim if @plan is some(plan) { plan.maps.size <= @room and plan.is_worth_using() }
  claim every method {
    @address == old @address and @room == old @room and @max_command == old @max_command
  }

  // Maps only come in by `receive`, and never outlast the sounding that they answer.
  claim every pub method except [receive] {
    @plan is none or (identical(@plan, old @plan) and @latest_sounding == old @latest_sounding)
  }

  // Only `keep` brings a log in, only `add_to_log` changes it, and only `receive` lets one go.
  claim every pub method except [keep, add_to_log, receive] { @log() == (old self).log() }

  // Only an answer lets a receipt be for less than the whole log.
  claim every pub method except [answer, receive] { @answered() == (old self).answered() }

  // Until a receipt comes, a log keeps its number and every byte that it has had.
  claim every pub method except [receive] {
    if (old self).log() is some(earlier) {
      @log() is some(log)
        and log.number == earlier.number
        and log.bytes.slice(0, earlier.bytes.size) == earlier.bytes
    }
  }

pub type MeterEvent =
  | command(List<u8>)
  | maps_changed
  | sounding_wanted
  | piece_wanted(PieceRequest)
  | log_released(LogNumber)   // The hub's caller has stored it, and the meter can take the next.
  | log_continued(LogNumber)  // Its start is stored, and the rest is now the log with this number.

pub fn Meter.new(
  address: Address,
  room: Room,
  first_sounding: SoundingNumber = 0,
  max_command: PayloadSize = max_payload,
) -> Meter {
  claim result.address == address and result.room == room and result.plan is none
  claim result.next_sounding == first_sounding and result.latest_sounding is none
  claim result.max_command == max_command and result.log() is none

  Meter { address, room, max_command, next_sounding: first_sounding }
}

// Gives the meter a log, which it keeps until it hears the hub's receipt for it.
pub fn Meter.keep(edit self, take log: MeterLog) fails LogRefusal {
  claim succeeds == ((old self).log() is none and (old log).bytes.size <= 65_535)
  claim if succeeds { @log() == old log } else { identical(self, old self) }

  @held.keep(log)
}

// Adds bytes to the end of the meter's log, and returns how many more it has room for. If a
// receipt then comes for the log as it was at the latest answer, these bytes stay as the next log.
pub fn Meter.add_to_log(edit self, bytes: [u8]) -> LogSize fails AdditionRefusal {
  claim if (old self).log() is some(earlier) {
    if earlier.bytes.size + bytes.size > 65_535 {
      fails AdditionRefusal.log_too_long
    } else {
      succeeds
        and @log() is some(log)
        and log.bytes == earlier.bytes + bytes
        and result == 65_535 - log.bytes.size
    }
  } else {
    fails AdditionRefusal.no_log
  }

  claim if fails or bytes.is_empty() { identical(self, old self) }
  claim identical(self, Meter { ..old self, held: @held })

  @held.add(bytes)
}

pub fn Meter.log(self) -> read MeterLog? { @held.log() }

// The size that the log had at the meter's latest answer, or none if it hasn't been in one.
spec fn Meter.answered(self) -> LogSize? { @held.answered() }

// Makes a frame that carries a reading, by the meter's plan if it has one. The frame has to go on
// the wire in the slot `start`.
pub fn Meter.send(self, reading: [u8], start: Slot = 0) -> Transmission fails TooLong {
  claim fails == (reading.size > 4095)
  claim if succeeds { result.is_new(@address, :reading, start) }
  claim if succeeds {
    identical(result.plan, @plan) and result.payload() == reading
  }

  plan = @plan else return @send_in_fallback(reading, start)
  frame.check_size(reading)
  frame.by_plan(@address, :reading, reading, start, plan)
}

// Like `send`, but in the slow mode that needs no map, whatever plan the meter has.
pub fn Meter.send_in_fallback(self, reading: [u8], start: Slot = 0) -> Transmission fails TooLong {
  claim fails == (reading.size > 4095)
  claim if succeeds { result.is_new(@address, :reading, start) }
  claim if succeeds { result.plan is none and result.payload() == reading }

  frame.check_size(reading)
  frame.in_fallback(@address, :reading, reading, start)
}

// Makes a frame that the hub measures the line by, and that tells it the meter's room. Send it
// only once, since the answers to two copies can't be told apart. To try again, make another.
//
// The meter drops its plan, and uses the fallback mode until the hub's offer comes. So if the offer
// is lost, the meter isn't left with maps that the new measurement has ruled out, and neither end
// ever has to hold two plans.
pub fn Meter.sound(edit self, start: Slot = 0) -> Transmission {
  claim @plan is none and @latest_sounding == old @next_sounding
  claim @next_sounding == (old @next_sounding + 1) % 65_536
  claim result.is_new(@address, :sounding, start)
  claim result.plan is none and sounding.states(result.payload(), @room, old @next_sounding)

  number = @next_sounding
  @plan = none
  @latest_sounding = number
  @next_sounding = number +% 1

  [low, high] = number.le_bytes()
  frame.in_fallback(@address, :sounding, [u8(@room), low, high], start)
}

// Makes the frame that the hub is waiting for after this event, if there is one. That may be a
// sounding, so save `next_sounding` before it's sent.
pub fn Meter.answer(edit self, event: MeterEvent, start: Slot = 0) -> Transmission? {
  // A piece is from the log that the meter has now, and says which turn it answers.
  claim if event is :piece_wanted(request) {
    identical(self, Meter { ..old self, held: @held })
      and @answered() == @log()?.bytes.size
      and result is some(sent)
      and sent.is_new(@address, :piece, start)
      and (sent.plan is none or identical(sent.plan, @plan))
      and Answer.decode(sent.payload()) is some(answer)
      and answer.turn == request.turn
      and if @log() is some(log) {
        answer.piece is some(piece)
          and piece.is_from(log)
          and piece.offset == offset_for(request, log)
      } else {
        answer.piece is none
      }
  } else {
    @answered() == (old self).answered()
      and result?.header.kind == if event is :sounding_wanted { some(Kind.sounding) } else { none }
  }

  match event {
    :sounding_wanted => @sound(start)
    :piece_wanted(request) => @send_piece(request, start)
    :command(_) | :maps_changed | :log_released(_) | :log_continued(_) => none
  }
}

spec fn offset_for(request: PieceRequest, log: MeterLog) -> Int {
  if request.follows(log.bytes.first_items(request.offset)) { request.offset } else { 0 }
}

fn Meter.send_piece(edit self, request: PieceRequest, start: Slot) -> Transmission {
  if @plan is some(plan) and plan.name() == request.plan {
    frame.by_plan(@address, :piece, @held.answer(request, piece.size_by(plan)), start, plan)
  } else {
    frame.in_fallback(@address, :piece, @held.answer(request, request.fallback_size), start)
  }
}
