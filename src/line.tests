import ./band { silence }

// Listens to an idle line, and returns how far one carrier's noise is below a signal, in decibels.
fn Line.headroom(edit self, slot: Slot, khz: Int) -> F64 {
  var energy = 0.0
  for _ in 0..400 {
    @wait_for(slot)
    heard = @pass(silence)
    energy += F64(heard.in_phase[khz - lowest_khz])
      .hypot(F64(heard.quadrature[khz - lowest_khz]))
      .powi(2)
  }

  10.0 * (400.0 * F64(amplitude * amplitude) / energy).log10()
}

test "a longer line is worse, most of all at high frequencies" {
  var short = Line(0, seed: 1), long = Line(1000, seed: 1)
  expect (short.headroom(0, 90) - 50.0).abs() < 1.0
  expect (long.headroom(0, 40) - 36.0).abs() < 1.0
  expect (long.headroom(0, 90) - 26.0).abs() < 1.0
}

test "a mill spoils its own frequency and twice that, until it's switched off" {
  var line = Line(0, seed: 2)
  mill = Appliance.mill(Mill { khz: 40, decibels: 40 })
  line.switch_on(mill)
  expect (line.headroom(each(0, 5), 40) - 10.0).abs() < 1.0
  expect (line.headroom(0, 80) - 20.0).abs() < 1.0
  expect (line.headroom(0, 60) - 50.0).abs() < 1.0

  line.switch_off(mill)
  expect (line.headroom(0, 40) - 50.0).abs() < 1.0
}

test "a dimmer spoils two moments of each cycle" {
  var line = Line(0, seed: 3)
  line.switch_on(:dimmer(Dimmer { slot: 7, decibels: 40 }))
  (slot, expected) = each((6, 50.0), (7, 10.0), (8, 22.0), (9, 50.0), (15, 10.0), (0, 22.0))
  expect (line.headroom(slot, 31) - expected).abs() < 1.0
}

test "time passes a slot at a time" {
  var line = Line(0, seed: 4)
  line.wait_for(15)
  _ = line.pass(silence)
  line.wait_for(0)
  expect line.slot == 0 and line.elapsed == 20ms
}

test "any line can be simulated" (
  length: u16,
  seed: Int,
  appliances: [Appliance; 2],
  sent: Symbol,
) {
  var line = Line(length, seed)
  for appliance in appliances { line.switch_on(appliance) }
  var twin = copy line
  expect line.pass(sent) == twin.pass(sent)
}
