import random
import ./line { Dimmer, Line, Mill }
import ./signal { Recording }

fn symbols_for(bytes: [u8]) -> List<Symbol> {
  var symbols = List<Symbol>()
  while symbol_at(bytes, symbols.size) is some(symbol) { symbols.push(symbol) }
  symbols
}

fn bytes_from(symbols: [Symbol], size: Size) -> List<u8>? {
  var recording = Recording { symbols }, bytes = List.filled(size, u8(0))
  if receive(edit recording, edit bytes) { bytes } else { none }
}

test "bytes come back from a quiet line, at a symbol each" (bytes: List<u8>) {
  symbols = symbols_for(bytes)
  expect symbols.size == bytes.size.round_up(8)
  expect bytes_from(symbols, bytes.size) == bytes
}

test "a bit moves up by eight carriers in each copy" {
  (without, with_bit) = (symbols_for([0, 0]), symbols_for([0, 0b100]))
  for number, carrier in [10, 18, 26, 34, 42, 50, 58, 2] {
    var expected = copy without[number]
    expected.in_phase[carrier] = -expected.in_phase[carrier]
    expect with_bit[number] == expected
  }
}

test "a signal that ends early gives nothing" {
  symbols = symbols_for("nine byte")
  for size in 0..symbols.size { expect bytes_from(symbols[..size], 9) is none }
}

test "any three of a block's symbols can be replaced" (
  block: u64,
  hits: [(CopyNumber, Symbol); 3],
) {
  var symbols = symbols_for(block.le_bytes())
  for (number, noise) in hits { symbols[number] = noise }
  expect bytes_from(symbols, 8) == block.le_bytes()
}

test "three forged symbols can't win a bit by making the other five look noisy" {
  // Bit 0 is flipped in each, and the carriers that it takes in the other five are drowned.
  var symbols = symbols_for([0; 8])
  for number in 0..3 {
    symbols[number].in_phase[number * stride] *= -1
    for other in 3..copies { symbols[number].quadrature[other * stride] = 32767 }
  }

  expect bytes_from(symbols, 8) == [0; 8]
}

test "any 24 neighboring carriers can be jammed with the opposite bits" (block: u64) {
  first = each(0, 13, 40)
  var symbols = symbols_for(block.le_bytes())
  for edit symbol in symbols {
    for carrier in first..first + 24 { symbol.in_phase[carrier] *= -3 }
  }

  expect bytes_from(symbols, 8) == block.le_bytes()
}

// With a dimmer in every slot, each carrier has about 7 dB at best, and a map needs 11 for one bit.
test "it gets through a line that's too poor for any map" {
  var line = Line(1250, seed: 5), rng = random.new(5)
  for slot in 0..8 { line.switch_on(:dimmer(Dimmer { slot, decibels: 28 })) }
  line.switch_on(:mill(Mill { khz: 40, decibels: 60 }))
  line.switch_on(:dimmer(Dimmer { slot: 3, decibels: 50 }))
  bytes = rng.bytes(400)
  expect bytes_from(symbols_for(bytes).map(symbol => line.pass(symbol)), 400) == bytes
}

// Gaussian noise has no limit, so a long search loses about one of these frames in 40,000.
fn gets_through(edit line: Line, seed: Int) -> Bool {
  var rng = random.new(seed)
  bytes = rng.bytes(200)
  bytes_from(symbols_for(bytes).map(symbol => line.pass(symbol)), bytes.size) == bytes
}

// On a short line, this runs from noise that barely shows to noise that the receiver clips.
type Loudness = u8 where 30 <= it <= 90

test "one quiet slot in eight is enough, however loud the others are" (
  quiet: CopyNumber,
  dimmers: [Loudness; 6],
  seed: Int,
) {
  // A dimmer rings into the next slot, so these reach the other seven.
  var line = Line(100, seed)
  for index, decibels in dimmers {
    line.switch_on(:dimmer(Dimmer { slot: quiet + 1 + index, decibels }))
  }

  expect gets_through(edit line, seed)
}

type Khz = Int where 35 <= it <= 90

test "eight quiet carriers in a row are enough, however loud the others are" (
  quiet: Khz,
  mills: [Loudness; 32],
  seed: Int,
) {
  var line = Line(100, seed)
  for index, decibels in mills {
    // A mill's whine, and its overtone, have died away 12 kHz to either side.
    khz = 32 + 2 * index
    if (khz - quiet).abs() >= 12 and (2 * khz - quiet).abs() >= 12 {
      line.switch_on(:mill(Mill { khz: u8(khz), decibels }))
    }
  }

  expect gets_through(edit line, seed)
}
