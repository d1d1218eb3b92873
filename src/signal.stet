// What a receiver reads. A signal is any iterator of the symbols of one frame, so a driver can hand
// them over as they arrive, and nothing has to store them.

must not panic

import ./band { Symbol }

// Receivers read each symbol through this, so that their claims can say what they heard.
pub inline fn listen<S: Iterator of Symbol>(edit signal: S) -> Symbol? fails S.Failure {
  signal.next()
}

// The symbols that a function has read, with a none where its signal ended or failed.
pub spec fn heard() -> [Symbol?] { listen.calls.map(call => call.result else none) }

// A signal that's held in memory.
pub data Recording { symbols: List<Symbol>, played: Size = 0 }

pub Recording is Iterator {
  fn next(edit self) -> Symbol? {
    symbol = try @symbols.get(@played)
    @played += 1
    symbol
  }
}
