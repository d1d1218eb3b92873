// Times each end of the link, and then counts how many readings a noisy line loses.
import mainslink { Dimmer, Hub, Line, Meter, Mill, Recording, Transmission, max_payload }
import random
import extra/timing

fn village(seed: Int) -> Line {
  var line = Line(600, seed)
  line.switch_on(:mill(Mill { khz: 42, decibels: 35 }))
  line.switch_on(:dimmer(Dimmer { slot: 3, decibels: 32 }))
  line
}

// Makes every symbol, and returns something that depends on each, so that the work isn't dropped.
fn drain(take frame: Transmission) -> Int {
  var total = 0
  for symbol in take frame {
    total += symbol.in_phase[total & 63] + Int(symbol.quadrature[total & 63])
  }

  total
}

fn time_each_end(payload: [u8]) {
  var hub = Hub(), meter = Meter(7, room: 4), line = village(1)
  sounding = line.carry(meter.sound())
  _ = hub.receive(sounding)
  _ = meter.receive(line.carry(hub.offer(7)))
  by_maps = line.carry(meter.send(payload))
  in_fallback = line.carry(meter.send_in_fallback(payload))

  starts = timing.inputs([0])
  report = timing.run((edit bench) => {
    bench.time("send by maps", starts, start => drain(meter.send(payload, start)))
    bench.time("send in fallback", starts, start => drain(meter.send_in_fallback(payload, start)))
    for (name, heard) in [
      ("read by maps", by_maps),
      ("read in fallback", in_fallback),
      ("measure and plan", sounding),
    ] {
      bench.time_with_setup(name, starts, _ => heard, (take signal) => hub.receive(signal))
    }
  })

  Console.print(
    "{payload.size} bytes take {by_maps.symbols.size} symbols by maps.\n{report.text()}"
  )
}

// Each meter has a line of its own, and sends a hundred readings.
fn count_losses(payload: [u8], margin: u8, room: mainslink.Room) {
  var hub = Hub(margin), refused = 0
  for address in 0..200 {
    var meter = Meter(u16(address), room), line = village(address)
    _ = hub.receive(line.carry(meter.sound()))
    _ = meter.receive(line.carry(hub.offer(meter.address)))
    for _ in 0..100 {
      event = hub.receive(line.carry(meter.send(payload, line.slot))) catch _ {
        refused += 1
        continue
      }

      if event is not :reading(reading) or reading.bytes != payload {
        panic("a reading was changed")
      }
    }
  }

  Console.print("margin {margin} dB, {room} maps: {refused} of 20000 readings were refused")
}

fn main() {
  var rng = random.new(1)
  payload = rng.bytes(max_payload)
  time_each_end(payload)
  for margin in [u8(0), 3] {
    for room in [4, 16] { count_losses(payload, margin, room) }
  }
}
