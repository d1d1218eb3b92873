// The slow mode, which needs no map. It carries one byte a symbol, or 800 a second.
//
// Bytes go in blocks of eight, with one bit on each carrier. A block is sent eight times, and moves
// up by eight carriers each time. So every bit tries each slot of half a mains cycle, and each
// eighth of the band, and no one dimmer or mill can reach most of its copies.

must not panic

import ./band { Symbol, amplitude, carriers, silence, slots }
import ./scrambler

pub const block_size = 8
const copies = 8
const stride = carriers / copies

pub const bits_per_cycle = slots * carriers / copies

type CopyNumber = Int where 0 <= it < copies

// Returns one of the symbols that carry the bytes, or none if that's past the last. The last block
// is padded with zeros.
pub fn symbol_at(bytes: [u8], index: Size) -> Symbol? {
  start = index / copies * block_size
  if start >= bytes.size { return none }
  modulate(bytes[start..].load_le64_padded(), index % copies)
}

// Fills the bytes from the signal, and returns false if that ends too soon.
pub fn receive<S: Iterator of Symbol>(edit signal: S, edit bytes: [u8]) -> Bool fails S.Failure {
  var votes = [[i16(0); carriers]; copies]
  for start in 0..bytes.size by block_size {
    for number in 0..copies {
      heard = signal.next() else return false
      votes[number] = votes_by_bit(heard, number)
    }

    size = min(block_size, bytes.size - start)
    bytes[start..start + size].copy_from(majority(votes).le_bytes()[..size])
  }

  true
}

simd fn modulate(block: u64, number: CopyNumber) -> Symbol {
  moved = block.rotate_left(number * stride)
  var symbol = silence
  for carrier in 0..carriers {
    bit = (u16.wrap(moved >> carrier) ^ scrambler.pattern[number][carrier]) & 1
    symbol.in_phase[carrier] = if bit == 1 { amplitude } else { -amplitude }
  }

  symbol
}

// Returns each carrier's vote, in the place of the bit that it carried.
simd fn votes_by_bit(heard: Symbol, number: CopyNumber) -> [i16; carriers] {
  var by_carrier = [i16(0); carriers], by_bit = [i16(0); carriers]
  for carrier in 0..carriers {
    cast = vote(heard.in_phase[carrier], heard.quadrature[carrier])
    by_carrier[carrier] = if scrambler.pattern[number][carrier] & 1 == 1 { -cast } else { cast }
  }

  moved = number * stride
  by_bit[..carriers - moved].copy_from(by_carrier[moved..])
  by_bit[carriers - moved..].copy_from(by_carrier[..moved])
  by_bit
}

// A point that's far from both of the two that could have been sent is noise, and gets no vote. No
// other counts for more than a clean one, so a loud copy can't shout down the quiet ones.
inline fn vote(in_phase: i16, quadrature: i16) -> i16 {
  is_noise = (i32(in_phase).abs() > 3 * amplitude) | (i32(quadrature).abs() > 2 * amplitude)
  if is_noise { 0 } else { in_phase.clamp(-amplitude, amplitude) }
}

simd fn majority(votes: [[i16; carriers]; copies]) -> u64 {
  var block = u64(0)
  for bit in 0..carriers {
    var tally = i32(0)
    for number in 0..copies { tally += votes[number][bit] }
    block |= if tally > 0 { u64(1) << bit } else { 0 }
  }

  block
}
