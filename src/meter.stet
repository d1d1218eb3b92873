// A meter's end of the link. All that it stores is one plan.

must not panic

import ./band { Slot, Symbol }
import ./frame { Transmission }
import ./header { Address, Header }
import ./mapped
import ./plan { Plan, Room, encoded_size }
import ./refusal { Refusal, TooLong }
import ./signal { heard }

pub type Meter {
  pub readonly address: Address,
  pub readonly room: Room,

  // With no plan, readings go in the fallback mode.
  pub readonly plan: Frozen<Plan>? = none,
}
  claim if @plan is some(plan) { plan.maps.size <= @room and plan.is_worth_using() }
  claim every method { @address == old @address and @room == old @room }

pub type MeterEvent = command(List<u8>) | maps_changed | sounding_wanted

pub fn Meter.new(address: Address, room: Room) -> Meter {
  claim result.address == address and result.room == room and result.plan is none

  Meter { address, room }
}

// Makes a frame that carries a reading, by the meter's plan if it has one. The frame has to go on
// the wire in the slot `start`.
pub fn Meter.send(self, reading: [u8], start: Slot = 0) -> Transmission fails TooLong {
  claim fails == (reading.size > 4095)
  claim if succeeds { result.is_new(@address, :reading, start) }
  claim if succeeds {
    identical(result.plan, @plan) and result.payload() == reading
  }

  plan = @plan else return @send_in_fallback(reading, start)
  frame.check_size(reading)
  frame.by_plan(@address, plan, reading, start)
}

// Like `send`, but in the slow mode that needs no map, whatever plan the meter has.
pub fn Meter.send_in_fallback(self, reading: [u8], start: Slot = 0) -> Transmission fails TooLong {
  claim fails == (reading.size > 4095)
  claim if succeeds { result.is_new(@address, :reading, start) }
  claim if succeeds { result.plan is none and result.payload() == reading }

  frame.check_size(reading)
  frame.in_fallback(@address, :reading, reading, start)
}

// Makes a frame that the hub measures the line by, and that tells it the meter's room.
//
// The meter drops its plan, and uses the fallback mode until the hub's offer comes. So if the offer
// is lost, the meter isn't left with maps that the new measurement has ruled out, and neither end
// ever has to hold two plans.
pub fn Meter.sound(edit self, start: Slot = 0) -> Transmission {
  claim @plan is none
  claim result.is_new(@address, :sounding, start)
  claim result.plan is none and result.payload() == [u8(@room)]

  @plan = none
  frame.in_fallback(@address, :sounding, [u8(@room)], start)
}

// Reads one frame. If it's refused, the rest of its symbols may be left unread.
pub fn Meter.receive<S: Iterator of Symbol>(edit self, take signal: S) -> MeterEvent
    fails Refusal | S.Failure {
  claim if fails or result is not :maps_changed { identical(self, old self) }

  // Whatever the signal, a meter accepts only the hub's frames to it, in the fallback mode.
  claim never uses mapped.receive
  claim if succeeds {
    last frame.read_header returned header
      and header.plan is none
      and @is_addressed_by(header)
      and (result is :maps_changed) == (header.kind == :offer)
  }

  // It takes exactly the plan that it read, and never reads one that's too large for it.
  claim if succeeds and result is :maps_changed {
    last frame.read_in_fallback returned offer and @holds(offer)
  }

  claim before frame.read_in_fallback(_, header) {
    header.kind != :offer or header.size <= encoded_size(old @room)
  }

  // If a frame is legible, the meter does as it says.
  claim every sent: Transmission {
    if sent.is_heard_in(heard()) {
      if not @is_addressed_by(sent.header) {
        fails Refusal.not_for_us
      } else if sent.header.kind == :command {
        succeeds and result is :command(command) and command == sent.payload()
      } else if sent.header.kind == :sounding_request {
        succeeds and result is :sounding_wanted
      } else if @can_hold(sent.payload()) {
        succeeds and result is :maps_changed and @holds(sent.payload())
      } else {
        fails
      }
    }
  }

  var rest = take signal
  header = frame.read_header(edit rest)
  @check(header)
  payload = frame.read_in_fallback(edit rest, header)
  match header.kind {
    :command => :command(payload)
    :sounding_request => :sounding_wanted
    :offer => {
      @accept_offer(payload)
      :maps_changed
    }
    :reading | :sounding => never
  }
}

pub spec fn Meter.is_addressed_by(self, header: Header) -> Bool {
  header.meter == @address and header.kind is :command | :offer | :sounding_request
}

pub spec fn Meter.holds(self, offer: [u8]) -> Bool {
  if @plan is some(plan) { plan.is_encoded_by(offer) } else { offer.is_empty() }
}

pub spec fn Meter.can_hold(self, offer: [u8]) -> Bool {
  offer.is_empty() or any plan: Plan {
    plan.is_encoded_by(offer) and plan.maps.size <= @room and plan.is_worth_using()
  }
}

fn Meter.check(self, header: Header) fails Refusal {
  // A meter reads nothing but the fallback mode.
  claim if succeeds { header.plan is none and header.meter == @address }

  if header.kind.is_from_meter or header.meter != @address { fail :not_for_us }

  // This comes before the body is read, so that an offer can't fill the memory on its way in.
  if header.kind == :offer and header.size > encoded_size(@room) { fail :too_many_maps }
}

// An empty offer says to use the fallback mode.
fn Meter.accept_offer(edit self, offer: [u8]) fails Refusal {
  proved require offer.size <= encoded_size(@room)

  claim succeeds == @can_hold(offer)
  claim if succeeds { @holds(offer) }

  if offer.is_empty() {
    @plan = none
    return
  }

  plan = Plan.decode(offer) else fail :malformed(@address)
  if not plan.is_worth_using() { fail :malformed(@address) }
  @plan = Frozen.of(plan)
}
