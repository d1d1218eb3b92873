// The maps that a sounding leads to, on a noisy line.
import mainslink { Line, Mill, Recording, amplitude, slots }
import ./helpers/site { Site, drawn_bytes }

test "negotiated maps carry the longest readings past a mill and a dimmer" {
  var site = Site(seed: each(1, 2), room: each(1, 4, 16))
  site.negotiate()
  expect (try site.meter.plan).maps.size == site.meter.room
  for _ in 0..4 { expect site.delivers(drawn_bytes(4095)) }
}

test "the maps go around the mill's frequency and the dimmer's moments" {
  var site = Site(seed: 3)
  site.negotiate()
  plan = try site.meter.plan
  expect plan.map_for(0).bits(42 - 31) == 0 and plan.map_for(0).bits(5) >= 7
  expect plan.map_for(3).bits(5) == 0 and plan.map_for(11) == plan.map_for(3)
}

// This looks only at the wire and the measurements, and not at the plan or the table of thresholds.
test "points on the wire are ten deviations of the measured noise apart, after the margin" {
  (margin, room, start) = each((u8(0), 16, 0), (u8(3), 3, 5), (u8(6), 2, 11))
  var site = Site(seed: 10, room: room, margin: margin)
  site.negotiate()
  qualities = (try site.hub.link(7)).survey.qualities
  symbols = site.meter.send(drawn_bytes(4095), start).list()
  expect site.meter.plan is not none and symbols.size > 4 * slots
  for index in 8..symbols.size - slots {
    for carrier, quality in qualities[(start + index) % slots] {
      apart =
        (Int(symbols[index].in_phase[carrier]) - symbols[index + slots].in_phase[carrier]).abs()
      deviation = F64(amplitude) * (10.0.pow(F64(Int(margin) - quality) / 10.0) / 2.0).sqrt()
      expect apart == 0 or F64(apart) >= 10.0 * deviation
    }
  }
}

test "three maps carry most of what sixteen do, and several times what one does" {
  rates = [1, 3, 16].map(room => {
    var site = Site(seed: 4, room: room)
    site.negotiate()
    site.meter.plan?.bits_per_cycle() else panic("this line is good enough for a plan")
  })

  expect rates[1] > 3 * rates[0] and rates[1] > rates[2] * 85 / 100
}

test "the margin absorbs noise that grows after the sounding" {
  // The second line is about 6 dB worse at the top of the band.
  (margin, survives) = each((u8(0), false), (u8(7), true))
  var site = Site.quiet(600, seed: 6, room: 4, margin: margin)
  site.negotiate()
  site.line = Line(850, seed: 6)
  expect site.delivers(drawn_bytes(4095)) == survives
}

test "when a mill starts, readings are refused until the line is sounded again" {
  var site = Site(seed: 5, room: 4)
  site.negotiate()
  site.line.switch_on(:mill(Mill { khz: 60, decibels: 45 }))
  expect site.hub.receive(site.line.carry(site.meter.send(drawn_bytes(500)))) fails :damaged(7)
  expect site.hub.receive(site.line.carry(site.meter.send_in_fallback(drawn_bytes(500))))
    is :reading(_)

  expect site.meter.receive(site.line.carry(site.hub.ask_for_sounding(7))) == :sounding_wanted
  site.negotiate()
  expect site.delivers(drawn_bytes(500))
}

test "a meter's slots needn't line up with the hub's mains" {
  // This meter's slot 0 is the line's slot 5, as on another phase.
  var site = Site(seed: 8, room: 4)
  site.line.wait_for(5)
  _ = site.hub.receive(Recording {
    symbols: site.meter.sound(0).map(symbol => site.line.pass(symbol)),
  })

  _ = site.meter.receive(site.line.carry(site.hub.offer(7)))
  site.line.wait_for(7)
  heard = Recording {
    symbols: site.meter.send(drawn_bytes(2000), 2).map(symbol => site.line.pass(symbol)),
  }

  expect site.hub.receive(heard) is :reading(reading) and not reading.is_in_fallback
}
