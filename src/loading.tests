import ./band { amplitude }
import ./constellation { half_step }

test "bits go up at each threshold, and the margin moves the thresholds" {
  expect bits_for(10, 0) == 0 and bits_for(11, 0) == 1
  expect bits_for(20, 0) == 3 and bits_for(21, 0) == 4
  expect bits_for(23, 3) == 3 and bits_for(24, 3) == 4
  expect bits_for(127, 0) == 10
  expect bits_for(127, 255) == 0 and bits_for(-128, 255) == 0
}

// This works from the constellations' own sizes, and not from the table of thresholds.
test "a loaded carrier keeps five deviations between its points and an error, after the margin" {
  margin = each(u8(0), 3, 20)
  for quality in -128..=127 {
    bits = bits_for(i8(quality), margin)
    noise_power = F64(amplitude * amplitude) * 10.0.pow(F64(Int(margin) - quality) / 10.0)
    deviation = (noise_power / 2.0).sqrt()
    if bits > 0 { expect F64(half_step[bits]) >= 5.0 * deviation }

    // Less than a decibel is wasted.
    if bits < max_bits {
      expect F64(half_step[bits + 1]) < 5.0 * deviation * 10.0.pow(0.05)
    }
  }
}

test "each carrier is loaded by its own quality" (qualities: [Quality; carriers], margin: Margin) {
  map = map_for(qualities, margin)
  for carrier, quality in qualities { expect map.bits(carrier) == bits_for(quality, margin) }
}
