// Turns a carrier's bits, which are its label, into a point, and a noisy point back into a label.
//
// Each constellation is a rectangular grid. The label's low bits choose the column and the rest
// choose the row, both by a Gray code, so neighbors differ in one bit. An odd bit goes to the
// columns. It's all integer arithmetic, with no division at run time, as suits a meter.

must not panic

import ./band { Bits, Carrier, Symbol, max_bits }

// Half the distance between neighboring points, by the number of bits. Each gives its grid an RMS
// size of band.amplitude. A carrier with no bits has one point, at the center.
pub const half_step: [u16; max_bits + 1] = [
  4096, 4096, 2896, 1672, 1295, 803, 632, 398, 314, 198, 157,
]

// Multiplying by one of these and shifting divides by a whole step. With 26 bits, the quotient is
// exact all across the grid, and the product fits in 32 bits.
const reciprocal_shift = 26
const reciprocals = step_reciprocals()

fn step_reciprocals() -> [u32; max_bits + 1] {
  var found = [u32(0); max_bits + 1]
  for bits, half in half_step {
    found[bits] = u32((1 << reciprocal_shift).ceil_div(2 * Int(half)))
  }

  found
}

pub data Point { in_phase: i16, quadrature: i16 }

pub spec fn point_on(symbol: Symbol, carrier: Carrier) -> Point {
  Point { in_phase: symbol.in_phase[carrier], quadrature: symbol.quadrature[carrier] }
}

pub spec fn lowest_bits(label: u16, bits: Bits) -> u16 { label & ((u16(1) << bits) - 1) }

// Any bits of the label above the lowest `bits` are ignored.
pub inline fn point_for(label: u16, bits: Bits) -> Point {
  column_bits = (bits + 1) / 2
  Point {
    in_phase: level_for(u32(label), column_bits, bits),
    quadrature: level_for(u32(label) >> column_bits, bits / 2, bits),
  }
}

// Returns the label of the nearest point.
pub inline fn label_for(heard: Point, bits: Bits) -> u16 {
  column_bits = (bits + 1) / 2
  column = code_for(heard.in_phase, column_bits, bits)
  row = code_for(heard.quadrature, bits / 2, bits)
  u16(column | (row << column_bits))
}

type AxisBits = Int where 0 <= it <= max_bits / 2

inline fn level_for(code: u32, axis_bits: AxisBits, bits: Bits) -> i16 {
  last = (u32(1) << axis_bits) - 1
  var position = code & last
  position ^= position >> 1
  position ^= position >> 2
  position ^= position >> 4
  i16((2 * i32(position) - i32(last)) * i32(half_step[bits]))
}

inline fn code_for(level: i16, axis_bits: AxisBits, bits: Bits) -> u32 {
  // A point that noise has pushed off the grid is nearest to its edge.
  half_width = i32(half_step[bits]) << axis_bits
  from_edge = u32((i32(level) + half_width).clamp(0, 2 * half_width - 1))
  position = (from_edge * reciprocals[bits]) >> reciprocal_shift
  position ^ (position >> 1)
}

// A point holds no more bits than it's asked to.
pub proof fn ignores_higher_bits(label: u16, bits: Bits) {
  claim point_for(label, bits) == point_for(lowest_bits(label, bits), bits)
}

// Whether noise has moved a point by less than half a step on each axis. A carrier that has no bits
// can take any noise.
pub spec fn is_near(heard: Point, sent: Point, bits: Bits) -> Bool {
  bits == 0
    or ((Int(heard.in_phase) - sent.in_phase).abs() < half_step[bits]
      and (Int(heard.quadrature) - sent.quadrature).abs() < half_step[bits])
}

// Noise of less than half a step on each axis never changes a label.
pub proof fn survives_small_noise(label: u16, bits: Bits, heard: Point) {
  require Int(label) < 1 << bits
  require (heard.in_phase - point_for(label, bits).in_phase).abs() < half_step[bits]
  require (heard.quadrature - point_for(label, bits).quadrature).abs() < half_step[bits]

  claim label_for(heard, bits) == label
}

pub proof fn near_point_is_read(heard: Point, label: u16, bits: Bits) {
  require is_near(heard, point_for(label, bits), bits)

  claim label_for(heard, bits) == lowest_bits(label, bits)

  ignores_higher_bits(label, bits)
  if bits > 0 { survives_small_noise(lowest_bits(label, bits), bits, heard) }
}
