// Measures the line. A meter sends points that the hub already knows, and how far they land from
// where they should is the noise on that carrier in that slot.

must not panic

import ./band { Carrier, Slot, Symbol, amplitude, carriers, silence, slots }
import ./constellation
import ./loading { Quality }
import ./plan { Room }
import ./scrambler
import ./signal { heard, listen }

// This many samples put the standard error of each measurement at 0.8 dB, and take 0.64 s.
const cycles = 32

pub const symbol_count = cycles * slots

// A meter numbers its soundings, so that an offer can say which one it answers.
pub type SoundingNumber = u16

// A sounding's payload is a byte for the meter's room, and then the little-endian number.
pub spec fn states(payload: [u8], room: Room, number: SoundingNumber) -> Bool {
  payload.size == 3 and payload[0] == room and payload.load_le16(1) == number
}

// The quality of each carrier in each slot.
pub data Survey { qualities: [[Quality; carriers]; slots] }

const training = make_training()

fn make_training() -> [Symbol; slots] {
  var symbols = [silence; slots]
  for slot in 0..slots {
    for carrier in 0..carriers {
      point = constellation.point_for(scrambler.pattern[slot][carrier], 2)
      symbols[slot].in_phase[carrier] = point.in_phase
      symbols[slot].quadrature[carrier] = point.quadrature
    }
  }

  symbols
}

// Returns one of a sounding's symbols, or none if that's past the last.
pub fn symbol_at(start: Slot, index: Size) -> Symbol? {
  if index < symbol_count { training[(start + index) % slots] } else { none }
}

// Whether each quality comes from the errors on its own carrier in its own slot, all through a
// sounding whose first symbol went in the slot `start`.
pub spec fn Survey.is_measured_from(self, symbols: [Symbol?], start: Slot) -> Bool {
  opaque
  symbols.size == symbol_count
    and not symbols.has(none)
    and every slot in 0..slots, carrier in 0..carriers {
      @qualities[slot][carrier] == quality_of(noise_in(symbols, start, slot, carrier))
    }
}

spec fn noise_in(symbols: [Symbol?], start: Slot, slot: Slot, carrier: Carrier) -> F32 {
  last = symbols.last() else return 0.0
  earlier = noise_in(symbols[..symbols.size - 1], start, slot, carrier)
  if last is some(symbol) and (start + symbols.size - 1) % slots == slot {
    earlier + squared_error(symbol, training[slot], carrier)
  } else {
    earlier
  }
}

spec fn squared_error(symbol: Symbol, sent: Symbol, carrier: Carrier) -> F32 {
  across = F32(symbol.in_phase[carrier]) - F32(sent.in_phase[carrier])
  up = F32(symbol.quadrature[carrier]) - F32(sent.quadrature[carrier])
  across * across + up * up
}

// Returns none if the signal ends too soon, since fewer samples could flatter the line.
pub fn measure<S: Iterator of Symbol>(edit signal: S, start: Slot) -> Survey? fails S.Failure {
  claim if not heard().has(none) { succeeds and result is not none }
  claim if succeeds and result is some(survey) { survey.is_measured_from(heard(), start) }

  var energies = [[F32(0); carriers]; slots]
  for index in 0..symbol_count {
    invariant heard().size == index and not heard().has(none)
    invariant every slot in 0..slots, carrier in 0..carriers {
      identical(energies[slot][carrier], noise_in(heard(), start, slot, carrier))
    }

    slot = (start + index) % slots
    add_noise(try listen(edit signal), training[slot], edit energies[slot])
  }

  var qualities = [[i8(0); carriers]; slots]
  for slot in 0..slots {
    for carrier in 0..carriers {
      qualities[slot][carrier] = quality_of(energies[slot][carrier])
    }
  }

  Survey { qualities }
}

simd fn add_noise(symbol: Symbol, sent: Symbol, edit energies: [F32; carriers]) {
  claim every carrier in 0..carriers {
    identical(energies[carrier], (old energies)[carrier] + squared_error(symbol, sent, carrier))
  }

  for carrier in 0..carriers {
    across = F32(symbol.in_phase[carrier]) - F32(sent.in_phase[carrier])
    up = F32(symbol.quadrature[carrier]) - F32(sent.quadrature[carrier])
    energies[carrier] += across * across + up * up
  }
}

// Rounds down, so as not to flatter the line. A line with no noise gets the highest quality.
fn quality_of(noise_energy: F32) -> Quality {
  ratio = F64(cycles * amplitude * amplitude) / F64(noise_energy)
  i8((10.0 * ratio.log10()).floor().to_int_clamped(-128, 127))
}
