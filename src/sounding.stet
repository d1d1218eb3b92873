// Measures the line. A meter sends points that the hub already knows, and how far they land from
// where they should is the noise on that carrier in that slot.

must not panic

import ./band { Slot, Symbol, amplitude, carriers, silence, slots }
import ./constellation
import ./loading { Quality }
import ./scrambler

// This many samples put the standard error of each measurement at 0.8 dB, and take 0.64 s.
const cycles = 32

pub const symbol_count = cycles * slots

// The quality of each carrier in each slot.
pub data Survey { qualities: [[Quality; carriers]; slots] }

const training = make_training()

fn make_training() -> [Symbol; slots] {
  var symbols = [silence; slots]
  for slot in 0..slots {
    for carrier in 0..carriers {
      point = constellation.point_for(scrambler.pattern[slot][carrier], 2)
      symbols[slot].in_phase[carrier] = point.in_phase
      symbols[slot].quadrature[carrier] = point.quadrature
    }
  }

  symbols
}

// Returns one of a sounding's symbols, or none if that's past the last.
pub fn symbol_at(start: Slot, index: Size) -> Symbol? {
  if index < symbol_count { training[(start + index) % slots] } else { none }
}

// Returns none if the signal ends too soon, since fewer samples could flatter the line.
pub fn measure<S: Iterator of Symbol>(edit signal: S, start: Slot) -> Survey? fails S.Failure {
  var energies = [[F32(0); carriers]; slots]
  for index in 0..symbol_count {
    slot = (start + index) % slots
    add_noise(try signal.next(), training[slot], edit energies[slot])
  }

  var qualities = [[i8(0); carriers]; slots]
  for slot in 0..slots {
    for carrier in 0..carriers {
      qualities[slot][carrier] = quality_of(energies[slot][carrier])
    }
  }

  Survey { qualities }
}

simd fn add_noise(heard: Symbol, sent: Symbol, edit energies: [F32; carriers]) {
  for carrier in 0..carriers {
    across = F32(heard.in_phase[carrier]) - F32(sent.in_phase[carrier])
    up = F32(heard.quadrature[carrier]) - F32(sent.quadrature[carrier])
    energies[carrier] += across * across + up * up
  }
}

// Rounds down, so as not to flatter the line. A line with no noise gets the highest quality.
fn quality_of(noise_energy: F32) -> Quality {
  ratio = F64(cycles * amplitude * amplitude) / F64(noise_energy)
  i8((10.0 * ratio.log10()).floor().to_int_clamped(-128, 127))
}
