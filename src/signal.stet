// What a receiver reads. A signal is any iterator of the symbols of one frame, so a driver can hand
// them over as they arrive, and nothing has to store them.

must not panic

import ./band { Symbol }

// A signal that's held in memory.
pub data Recording { symbols: List<Symbol>, played: Size = 0 }

pub Recording is Iterator {
  fn next(edit self) -> Symbol? {
    symbol = try @symbols.get(@played)
    @played += 1
    symbol
  }
}
