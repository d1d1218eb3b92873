import ./line { Dimmer, Line, Mill }
import ./signal { Recording }

fn symbols_from(start: Slot) -> List<Symbol> {
  var symbols = List<Symbol>()
  while symbol_at(start, symbols.size) is some(symbol) { symbols.push(symbol) }
  symbols
}

fn survey_of(symbols: [Symbol], start: Slot) -> Survey? {
  var recording = Recording { symbols }
  measure(edit recording, start)
}

test "a sounding is 32 cycles of the four corners, chosen by each slot's own pattern" {
  symbols = symbols_from(5)
  expect symbols.size == 512
  for index, symbol in symbols {
    for carrier, bits in scrambler.pattern[(5 + index) % slots] {
      expect symbol.in_phase[carrier] == if bits & 1 == 0 { -2896 } else { 2896 }
      expect symbol.quadrature[carrier] == if bits & 2 == 0 { -2896 } else { 2896 }
    }
  }
}

test "a known error shows in its own slot and carrier, whichever slot the sounding starts in" {
  start = each(0, 5, 15)
  var symbols = symbols_from(start)

  // An error of 410 is just over a tenth of the amplitude, so it's just short of 20 dB.
  for index in 0..symbols.size {
    edit symbol = symbols[index]
    if (start + index) % slots == 3 { symbol.in_phase[7] += 410 }
    if (start + index) % slots == 12 { symbol.quadrature[63] -= 409 }
  }

  var expected = [[i8(127); carriers]; slots]
  (expected[3][7], expected[12][63]) = (19, 20)
  expect survey_of(symbols, start) == Survey { qualities: expected }
}

test "one crash in a whole sounding still counts" {
  var symbols = symbols_from(0)
  symbols[each(0, 496)].in_phase[0] += 4096
  expect (try survey_of(symbols, 0)).qualities[0][0] == 15
}

test "a dead line has no quality to spare" {
  survey = try survey_of([silence; symbol_count], 0)
  expect survey.qualities.all(row => row.all(quality => quality == 0))
}

test "a sounding that's cut short isn't used" {
  expect survey_of(symbols_from(0)[..each(0, symbol_count - 1)], 0) is none
}

test "it finds a mill's frequency and a dimmer's moments" {
  var line = Line(0, seed: 6)
  line.switch_on(:mill(Mill { khz: 51, decibels: 40 }))
  line.switch_on(:dimmer(Dimmer { slot: 2, decibels: 30 }))
  line.wait_for(9)
  survey = try survey_of(symbols_from(9).map(symbol => line.pass(symbol)), 9)
  for (slot, carrier, expected) in [(0, 0, 50), (0, 20, 10), (7, 20, 10), (2, 0, 20), (10, 0, 20)] {
    expect (survey.qualities[slot][carrier] - expected).abs() <= 2
  }
}
