// This file is only here for its proofs, and the package's users can't import it.

import ./mainslink { Hub, HubEvent, Meter, MeterEvent, Symbol }

// A generic function is proved for the types that it's given. A proof knows nothing about what a
// port will answer, so this driver stands for every signal, including one that ends or fails.
pub port Modem {
  next() -> Symbol? fails Unplugged
}

pub data Unplugged {}
data Driver {}

Driver is Iterator {
  fn next(edit self) -> Symbol? fails Unplugged { Modem.next() }
}

pub fn hub_hears_anything(edit hub: Hub) -> HubEvent { hub.receive(Driver {}) }

pub fn meter_hears_anything(edit meter: Meter) -> MeterEvent { meter.receive(Driver {}) }
