// A fixed pattern of noise-like bits, which every mode mixes into its labels. Without it, a run of
// equal bytes would put all the carriers in step, and they'd add up to a spike on the wire.

import splitmix
import ./band { carriers, slots }

pub const pattern = make_pattern()

fn make_pattern() -> [[u16; carriers]; slots] {
  var rows = [[u16(0); carriers]; slots], state = u64(0)
  for edit row in rows {
    for edit bits in row { bits = u16.wrap(splitmix.next(edit state)) }
  }

  rows
}
