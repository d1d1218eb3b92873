// This file is only here for its proofs, and the package's users can't import it.

import ./mainslink { Hub, HubEvent, Meter, MeterEvent, Symbol, Transmission }
import ./src/frame { most_symbols }

// A generic function is proved for the types that it's given. A proof knows nothing about what a
// port will answer, so this driver stands for every signal, including one that ends or fails.
pub port Modem {
  next() -> Symbol? fails Unplugged
}

pub data Unplugged {}
data Driver {}

Driver is Iterator {
  fn next(edit self) -> Symbol? fails Unplugged { Modem.next() }
}

pub fn hub_hears_anything(edit hub: Hub) -> HubEvent {
  claim terminates

  hub.receive(Driver {})
}

pub fn meter_hears_anything(edit meter: Meter) -> MeterEvent {
  claim terminates

  meter.receive(Driver {})
}

// Every frame ends. Only a sounding has more than 28 symbols beyond one for each byte of its
// payload.
pub fn count_symbols(edit sending: Transmission) -> Int {
  claim terminates
  claim result <= sending.header.size + 28 + if sending.header.kind == :sounding { 512 } else { 0 }

  var count = 0
  while sending.next() is not none {
    invariant sending.header == old sending.header and count <= sending.symbols_sent()
    decreases most_symbols(sending.header) - sending.symbols_sent()

    count += 1
  }

  count
}
