// The grid of frequency and time that both ends share.
//
// There are 64 carriers, 1 kHz apart, from 31 to 94 kHz. A symbol lasts 1.25 ms with its guard
// interval, so a cycle of the 50 Hz mains has 16 slots of one symbol each. Slot 0 begins at the
// rising zero crossing.

must not panic

pub const carriers = 64
pub const slots = 16

// The most bits that a carrier holds in one symbol, which makes it 1024-QAM.
pub const max_bits = 10

pub type Carrier = Int where 0 <= it < carriers
pub type Slot = Int where 0 <= it < slots
pub type Bits = Int where 0 <= it <= max_bits

// What's on the wire during one slot: a point in the plane for each carrier.
pub data Symbol { in_phase: [i16; carriers], quadrature: [i16; carriers] }

// The RMS size of a point as it's sent, whatever its constellation. The range of an i16 leaves
// 18 dB above that for noise.
pub const amplitude = 4096

pub const silence = Symbol { in_phase: [0; carriers], quadrature: [0; carriers] }

pub const slot_time = 1250us
pub const lowest_khz = 31

pub fn slot_after(slot: Slot) -> Slot { (slot + 1) % slots }
