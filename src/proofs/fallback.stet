part of fallback

// Whether a copy has voted the right way on every bit of the block that begins at this byte.
spec fn are_right(votes: Votes, sent: [u8], start: Int) -> Bool {
  opaque
  every bit in 0..carriers {
    if bit_at(sent, 8 * start + bit) == 1 { votes[bit] > 0 } else { votes[bit] < 0 }
  }
}

proof fn legible_copy_votes_right(symbol: Symbol, sent: [u8], start: Int, number: CopyNumber) {
  require start >= 0, start % block_size == 0, is_legible(symbol, sent, start + number)

  claim are_right(votes_by_bit(symbol, number), sent, start)

  votes = votes_by_bit(symbol, number)
  prove every bit in 0..carriers {
    if bit_at(sent, 8 * start + bit) == 1 { votes[bit] > 0 } else { votes[bit] < 0 }
  } by {
    carrier = (bit + number * stride) % carriers
    prove is_near(point_on(symbol, carrier), point_at(sent, start + number, carrier), 1)
  }
}

proof fn right_votes_give_the_block(
  votes: [Votes; copies],
  weights: [Weights; copies],
  sent: [u8],
  start: Int,
) {
  require start >= 0, every number in 0..copies { are_right(votes[number], sent, start) }

  claim every at in 0..block_size {
    majority(votes, weights).le_bytes()[at] == byte_or_zero(sent, start + at)
  }

  block = majority(votes, weights)
  prove every bit in 0..carriers { Int(has_bit(block, bit)) == bit_at(sent, 8 * start + bit) }
  prove every at in 0..block_size { block.le_bytes()[at] == byte_or_zero(sent, start + at) } by {
    low_bits.field_is_number(block, sent, 8 * start, 8 * at, 8)
  }
}
