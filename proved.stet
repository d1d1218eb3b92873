// This file is only here for its proofs, and the package's users can't import it.

import ./mainslink {
  Address, Ending, Hub, HubEvent, Meter, MeterEvent, Patience, Refusal, Slot, Symbol, Transmission,
  slots,
}
import ./src/frame { most_symbols }
import ./src/loading { is_safe }
import ./src/signal { heard }

// A generic function is proved for the types that it's given. A proof knows nothing about what a
// port will answer, so this driver stands for every signal, including one that ends or fails.
pub port Modem {
  next() -> Symbol? fails Unplugged
}

pub data Unplugged {}
data Driver {}

Driver is Iterator {
  fn next(edit self) -> Symbol? fails Unplugged { Modem.next() }
}

pub fn hub_hears_anything(edit hub: Hub) -> HubEvent {
  claim terminates

  hub.receive(Driver {})
}

pub fn meter_hears_anything(edit meter: Meter) -> MeterEvent {
  claim terminates

  meter.receive(Driver {})
}

// Every frame ends. It takes at most a symbol for each byte of its payload, and 28 more: 8 for the
// header, 4 for the checksum, and a mains cycle of 16 to finish in. A sounding then has 32 cycles
// of known symbols, which is 512. These are written out so that a slip in the code can't move them.
pub fn count_symbols(edit sending: Transmission) -> Int {
  claim terminates
  claim result <= sending.header.size + 28 + if sending.header.kind == :sounding { 512 } else { 0 }

  var count = 0
  while sending.next() is not none {
    invariant sending.header == old sending.header and count <= sending.symbols_sent()
    decreases most_symbols(sending.header) - sending.symbols_sent()

    count += 1
  }

  count
}

spec fn have_same_plan(hub: Hub, meter: Meter) -> Bool {
  if meter.plan is some(plan) {
    hub.link(meter.address) is some(link) and link.plan is some(offered) and offered == plan
  } else {
    hub.link(meter.address)?.plan is none
  }
}

// `hub` is the hub as it was when it made the offer, however long ago that was.
pub fn meter_hears_offer(hub: Hub, edit meter: Meter, start: Slot) {
  spec address = old meter.address
  spec offer = hub.offer(address, start)
  spec is_stale = hub.link(address) is some(link)
    and link.plan is not none
    and link.sounding_number != old meter.latest_sounding

  // Unless the hub has planned for a larger meter, it's taken just if it isn't stale.
  claim if offer.is_heard_in(heard()) and (hub.link(address)?.room else 1) <= meter.room {
    if is_stale { fails Refusal.stale_offer } else { succeeds }
  }

  // The meter then has the hub's plan, or neither has one.
  claim if offer.is_heard_in(heard()) and succeeds { have_same_plan(hub, meter) }

  // So none of its carriers has more bits than the hub's measurement and margin allow.
  claim if offer.is_heard_in(heard()) and succeeds and meter.plan is some(plan) {
    hub.link(address) is some(link) and every slot in 0..slots {
      is_safe(plan.map_for(slot), link.survey.qualities[slot], hub.margin)
    }
  }

  // And the hub can read whatever it sends.
  claim if offer.is_heard_in(heard()) and succeeds {
    every reading: List<u8>, slot: Slot {
      if meter.send(reading, slot) returns sent { hub.can_read(sent) }
    }
  }

  _ = meter.receive(Driver {})
}

// A sounding's header and body take one mains cycle of 16 symbols, and its 512 known ones follow.
const sounding_length = 528

// Whatever either end held before, a new sounding and its answer leave both with the same plan.
pub fn negotiate(edit hub: Hub, edit meter: Meter, sounding_start: Slot, offer_start: Slot) {
  claim last Meter.sound returned sounding and {
    // The hub hears the first symbols, and the meter hears the rest if it's sent an offer.
    by_hub = if meter_hears_offer called { heard().first_items(sounding_length) } else { heard() }
    by_meter = heard()[by_hub.size..]
    offer = hub.offer(meter.address, offer_start)
    if sounding.is_heard_in(by_hub) and not by_hub.has(none) and offer.is_heard_in(by_meter) {
      succeeds and have_same_plan(hub, meter)
    }
  }

  _ = meter.sound(sounding_start)
  if hub.receive(Driver {}) is :sounded(_) { meter_hears_offer(hub, edit meter, offer_start) }
}

// Whatever either end has lost or forgotten, the hub can read what's sent in the fallback mode.
pub proof fn fallback_needs_no_agreement(hub: Hub, meter: Meter, reading: List<u8>, start: Slot) {
  claim if meter.send_in_fallback(reading, start) returns sent { hub.can_read(sent) }
}

// Every collection comes to an ending, whatever the hub hears, however often it listens in a turn.
pub fn collect_hearing_anything(
  edit hub: Hub,
  meter: Address,
  patience: Patience,
  frames_per_turn: Size,
) -> Ending {
  claim terminates
  claim succeeds

  hub.collect(meter, patience)
  loop {
    decreases hub.turns_left(meter) else 0

    if hub.take_turn(meter) is :ended(ending) { return ending }
    spec left = hub.turns_left(meter)
    for _ in 0..frames_per_turn {
      invariant hub.turns_left(meter) == left

      _ = hub.receive(Driver {}) catch _ {}
    }
  }
}
