// Decides how many bits each carrier can safely hold.

must not panic

import ./band { Bits, carriers, max_bits }
import ./tone_map { ToneMap }

// A carrier's signal-to-noise ratio, in whole decibels.
pub type Quality = i8

// How many decibels of quality are held back, for error in the measurement and for noise that grows
// after it.
pub type Margin = u8

// The quality that each number of bits needs, starting from one bit. At that quality, half a step
// of the constellation is at least five standard deviations of the noise on each axis, so Gaussian
// noise spoils about one point in a million at most.
const needed_quality: [Quality; max_bits] = [11, 14, 19, 21, 26, 28, 32, 34, 38, 40]

pub spec fn allows(quality: Quality, margin: Margin, bits: Int) -> Bool {
  bits == 0 or (1 <= bits <= max_bits and needed_quality[bits - 1] + margin <= quality)
}

pub spec fn is_safe(map: ToneMap, qualities: [Quality; carriers], margin: Margin) -> Bool {
  every carrier in 0..carriers { allows(qualities[carrier], margin, map.bits(carrier)) }
}

// Returns the boldest map that's safe.
pub fn map_for(qualities: [Quality; carriers], margin: Margin) -> ToneMap {
  claim is_safe(result, qualities, margin)
  claim every carrier in 0..carriers {
    not allows(qualities[carrier], margin, result.bits(carrier) + 1)
  }

  var bits: [Bits; carriers] = [0; carriers]
  for carrier, quality in qualities { bits[carrier] = bits_for(quality, margin) }
  ToneMap.of(bits)
}

fn bits_for(quality: Quality, margin: Margin) -> Bits {
  claim allows(quality, margin, result) and not allows(quality, margin, result + 1)

  spare = Int(quality) - Int(margin)
  needed_quality.count(needed => needed <= spare)
}
