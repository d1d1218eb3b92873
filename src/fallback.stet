// The slow mode, which needs no map. It carries one byte a symbol, or 800 a second.
//
// Bytes go in blocks of eight, with one bit on each carrier. A block is sent eight times, and moves
// up by eight carriers each time. So every bit tries each slot of half a mains cycle, and each
// eighth of the band. The copies vote, and one from a quiet slot and carrier outweighs noisy ones.

must not panic

part proofs/fallback

import cursor/low_bits { bit_at }
import ./band { Carrier, Symbol, amplitude, carriers, silence, slots }
import ./constellation { Point, is_near, point_on }
import ./scrambler
import ./signal { heard, listen }

pub const block_size = 8
const copies = 8
const stride = carriers / copies

pub const bits_per_cycle = slots * carriers / copies

type CopyNumber = Int where 0 <= it < copies
type Vote = i16 where -amplitude <= it <= amplitude
type Votes = [Vote; carriers]

// How far a point is from the nearer of the two that could have been sent. It's 0 within a
// sixteenth of the amplitude, and goes up by one each time that the distance doubles.
const max_error = 7

type Error = u8 where it <= max_error
type Errors = [Error; carriers]

// What a vote is multiplied by. It's never 0, so a block that's noisy all over is still read.
const max_weight = 1 << (2 * max_error)

type Weight = i16 where 1 <= it <= max_weight
type Weights = [Weight; carriers]

pub spec fn symbol_count(size: Int) -> Int { (size + block_size - 1) / block_size * copies }

// The point that a carrier sends, in one of the symbols that carry the bytes.
pub spec fn point_at(bytes: [u8], index: Int, carrier: Carrier) -> Point {
  require index >= 0

  number = index % copies
  bit = index / copies * carriers + (carrier + carriers - number * stride) % carriers
  is_high = (bit_at(bytes, bit) == 1) != is_flipped(number, carrier)
  Point { in_phase: if is_high { amplitude } else { -amplitude }, quadrature: 0 }
}

spec fn is_flipped(number: CopyNumber, carrier: Carrier) -> Bool {
  scrambler.pattern[number][carrier] & 1 == 1
}

// Whether one of the symbols that carry the bytes has arrived, with each point near its place.
pub spec fn is_legible(symbol: Symbol?, bytes: [u8], index: Int) -> Bool {
  opaque

  require index >= 0

  symbol is some(arrived) and every carrier in 0..carriers {
    is_near(point_on(arrived, carrier), point_at(bytes, index, carrier), 1)
  }
}

// Whether these are the first of the symbols that carry the bytes, give or take a little noise.
pub spec fn carries(symbols: [Symbol?], bytes: [u8]) -> Bool {
  every index in 0..symbols.size { is_legible(symbols[index], bytes, index) }
}

// Returns one of the symbols that carry the bytes, or none if that's past the last. The last block
// is padded with zeros.
pub fn symbol_at(bytes: [u8], index: Size) -> Symbol? {
  claim (result is none) == (index >= symbol_count(bytes.size))
  claim if result is some(symbol) {
    every carrier in 0..carriers { point_on(symbol, carrier) == point_at(bytes, index, carrier) }
  }

  start = index / copies * block_size
  if start >= bytes.size { return none }
  block = bytes[start..].load_le64_padded()
  proof low_bits.padded_load_matches(block, bytes, start)
  modulate(block, index % copies)
}

// Fills the bytes from the signal, and returns false if that ends too soon.
pub fn receive<S: Iterator of Symbol>(edit signal: S, edit bytes: [u8]) -> Bool fails S.Failure {
  claim heard().size <= symbol_count(bytes.size)
  claim if succeeds and result { heard().size == symbol_count(bytes.size) }

  // Whatever was sent comes back.
  claim every sent: List<u8> {
    if sent.size == bytes.size and carries(heard(), sent) { succeeds and result and bytes == sent }
  }

  var votes: [Votes; copies] = [[0; carriers]; copies]
  var errors: [Errors; copies] = [[0; carriers]; copies]
  for start in 0..bytes.size by block_size {
    invariant heard().size == start
    invariant every sent: List<u8> {
      if sent.size == bytes.size and carries(heard(), sent) {
        every at in 0..start { bytes[at] == sent[at] }
      }
    }

    for number in 0..copies {
      invariant heard().size == start + number
      invariant every sent: List<u8> {
        if sent.size == bytes.size and carries(heard(), sent) {
          (every at in 0..start { bytes[at] == sent[at] })
            and every done in 0..number { are_right(votes[done], sent, start) }
        }
      }

      symbol = listen(edit signal) else return false
      votes[number] = votes_by_bit(symbol, number)
      errors[number] = errors_in(symbol)
      prove every sent: List<u8> {
        if is_legible(symbol, sent, start + number) { are_right(votes[number], sent, start) }
      } by {
        legible_copy_votes_right(symbol, sent, start, number)
      }
    }

    size = min(block_size, bytes.size - start)
    weights = weights_by_bit(errors)
    block = majority(votes, weights)
    prove every sent: List<u8> {
      if every number in 0..copies { are_right(votes[number], sent, start) } {
        every at in 0..block_size { block.le_bytes()[at] == byte_or_zero(sent, start + at) }
      }
    } by {
      right_votes_give_the_block(votes, weights, sent, start)
    }

    bytes[start..start + size].copy_from(block.le_bytes()[..size])
  }

  true
}

simd fn modulate(block: u64, number: CopyNumber) -> Symbol {
  claim every carrier in 0..carriers {
    is_high = has_bit(block, (carrier + carriers - number * stride) % carriers)
      != is_flipped(number, carrier)
    result.in_phase[carrier] == (if is_high { amplitude } else { -amplitude })
      and result.quadrature[carrier] == 0
  }

  moved = block.rotate_left(number * stride)
  var symbol = silence
  for carrier in 0..carriers {
    bit = (u16.wrap(moved >> carrier) ^ scrambler.pattern[number][carrier]) & 1
    symbol.in_phase[carrier] = if bit == 1 { amplitude } else { -amplitude }
  }

  symbol
}

// Returns each carrier's vote, in the place of the bit that it carried.
simd fn votes_by_bit(symbol: Symbol, number: CopyNumber) -> Votes {
  claim every bit in 0..carriers {
    carrier = (bit + number * stride) % carriers
    cast = vote(symbol.in_phase[carrier], symbol.quadrature[carrier])
    result[bit] == if is_flipped(number, carrier) { -cast } else { cast }
  }

  var by_carrier: Votes = [0; carriers], by_bit: Votes = [0; carriers]
  for carrier in 0..carriers {
    cast = vote(symbol.in_phase[carrier], symbol.quadrature[carrier])
    by_carrier[carrier] = if scrambler.pattern[number][carrier] & 1 == 1 { -cast } else { cast }
  }

  moved = number * stride
  by_bit[..carriers - moved].copy_from(by_carrier[moved..])
  by_bit[carriers - moved..].copy_from(by_carrier[..moved])
  by_bit
}

// A point that's far from both of the two that could have been sent is noise, and gets no vote. No
// other counts for more than a clean one, so a loud copy can't shout down the quiet ones.
inline fn vote(in_phase: i16, quadrature: i16) -> Vote {
  is_noise = (i32(in_phase).abs() > 3 * amplitude) | (i32(quadrature).abs() > 2 * amplitude)
  if is_noise { 0 } else { in_phase.clamp(-amplitude, amplitude) }
}

simd fn errors_in(symbol: Symbol) -> Errors {
  var errors: Errors = [0; carriers]
  for carrier in 0..carriers {
    across = (i32(i32(symbol.in_phase[carrier]).abs()) - amplitude).abs()
    up = i32(symbol.quadrature[carrier]).abs()
    errors[carrier] = u8(min(((across + up) / (amplitude / 16)).bit_width(), max_error))
  }

  errors
}

// Noise can put a point right on the wrong answer, so a vote isn't judged by its own error. A
// dimmer shows all across its symbol, and a mill all through the block on its carrier. Each step of
// noise in either halves the vote.
simd fn weights_by_bit(errors: [Errors; copies]) -> [Weights; copies] {
  var by_symbol: [Error; copies] = [0; copies]
  for number in 0..copies { by_symbol[number] = symbol_noise(errors[number]) }
  by_carrier = carrier_noise(errors, by_symbol)

  var weights: [Weights; copies] = [[1; carriers]; copies]
  for number in 0..copies {
    for bit in 0..carriers {
      noise = by_symbol[number] + by_carrier[(bit + number * stride) % carriers]
      weights[number][bit] = i16(max_weight) >> noise
    }
  }

  weights
}

// Returns the error that seven eighths of the band reaches, so that mills don't count here.
inline fn symbol_noise(errors: Errors) -> Error {
  var noise: Error = 0
  for level in 1..=max_error {
    if errors.count(error => error >= u8(level)) >= carriers * 7 / 8 { noise = u8(level) }
  }

  noise
}

// Returns the error that each carrier reaches in five eighths of the block. Quiet symbols have the
// most say, so that dimmers don't count here.
inline fn carrier_noise(errors: [Errors; copies], by_symbol: [Error; copies]) -> Errors {
  var says = [u16(0); copies]
  for number in 0..copies { says[number] = u16(1) << (max_error - by_symbol[number]) }
  needed = (says.sum() * 5).ceil_div(8)

  var noise: Errors = [0; carriers]
  for level in 1..=max_error {
    var reached = [u16(0); carriers]
    for number, say in says {
      for carrier in 0..carriers {
        reached[carrier] += if errors[number][carrier] >= u8(level) { say } else { 0 }
      }
    }

    for carrier in 0..carriers {
      noise[carrier] = if reached[carrier] >= needed { u8(level) } else { noise[carrier] }
    }
  }

  noise
}

simd fn majority(votes: [Votes; copies], weights: [Weights; copies]) -> u64 {
  claim every bit in 0..carriers {
    tally = range_list(0, copies).sum(number => votes[number][bit] * weights[number][bit])
    has_bit(result, bit) == (tally > 0)
  }

  var block = u64(0)
  for bit in 0..carriers {
    var tally = i32(0)
    for number in 0..copies { tally += i32(votes[number][bit]) * i32(weights[number][bit]) }
    block |= if tally > 0 { u64(1) << bit } else { 0 }
  }

  block
}

// Each block stands alone, so a frame's header and body can be read one after the other.
pub proof fn blocks_stand_alone(symbol: Symbol?, bytes: [u8], from: Int, to: Int, index: Int) {
  require 0 <= from <= to <= bytes.size, from % block_size == 0, index >= 0
  require to == bytes.size or (to % block_size == 0 and from + index < to)
  require is_legible(symbol, bytes, from + index)

  claim is_legible(symbol, bytes[from..to], index)

  prove every carrier in 0..carriers {
    point_at(bytes[from..to], index, carrier) == point_at(bytes, from + index, carrier)
  }
}
