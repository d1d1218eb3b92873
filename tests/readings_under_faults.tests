// Two meters and a hub share a wire, while frames are lost, repeated or mangled and stations
// restart.
import mainslink { Hub, Meter, Recording, Room, Slot, Symbol, slots }
import ./helpers/wire { Fate, Wire }

type Which = Int where 0 <= it <= 1

// Chooses how bad the line is during a sounding, so that different soundings lead to different
// plans.
type Weather = Int where 0 <= it <= 3

type Step =
  | sound(Which, Weather, Fate)
  | offer(Which, Fate)
  | repeat_old_offer(u8)
  | send(Which, Slot, Fate)
  | negotiate(Which, Weather)
  | restart_hub
  | restart_meter(Which)

type Stations { hub: Hub, meters: [Meter; 2], wire: Wire = Wire {} }

// Adds an error that differs by slot, and that's too small to trouble the fallback mode.
fn weathered(take heard: Recording, weather: Weather) -> Recording {
  var symbols = take heard.symbols
  for index in 0..symbols.size {
    error = i16(weather * weather * weather * (10 + index % slots * 5))
    for edit level in symbols[index].quadrature { level = level.saturating_add(error) }
  }

  Recording { symbols }
}

// Every station hears every frame.
fn Stations.broadcast(edit self, heard: Recording) {
  _ = @hub.receive(heard) catch _ {}
  for edit meter in @meters {
    _ = meter.receive(heard) catch _ {}
  }
}

fn Stations.take_step(edit self, step: Step) {
  match step {
    :sound(which, weather, fate) => {
      heard = @wire.carry(@meters[which].sound(), fate)
      @broadcast(weathered(heard, weather))
    }
    :offer(which, fate) => {
      heard = @wire.carry(@hub.offer(@meters[which].address), fate)
      @broadcast(heard)
    }
    :repeat_old_offer(pick) => {
      offers = @wire.frames.filter(frame => frame.header.kind == :offer)
      if offers.is_empty() { return }
      heard = @wire.carry(offers[Int(pick) % offers.size], :arrives)
      @broadcast(heard)
    }
    :send(which, start, fate) => @check_reading(which, start, fate)
    :negotiate(which, weather) => {
      @take_step(:sound(which, weather, :arrives))
      @take_step(:offer(which, :arrives))
    }
    :restart_hub => @hub = Hub()
    :restart_meter(which) => @meters[which] = Meter(@meters[which].address, @meters[which].room)
  }
}

fn Stations.check_reading(edit self, which: Which, start: Slot, fate: Fate) {
  meter = @meters[which]
  sent = "meter {meter.address} has counted 1204.5 kWh"
  frame = meter.send(sent, start)
  heard = @wire.carry(frame, fate)
  used = if fate is :overtaken_by(age) { @wire.earlier_like(frame, age).plan } else { meter.plan }
  is_known = used is not some(plan) or @hub.link(meter.address)?.plan?.encode() == plan.encode()
  event = @hub.receive(heard) catch refusal {
    if fate is :arrives {
      expect not is_known and refusal == :unknown_map(meter.address)
    }

    return
  }

  expect is_known
  expect event is :reading(reading)
    and reading.meter == meter.address
    and reading.bytes == sent.bytes
}

test "readings are right or refused, and the link can be mended" (steps: [Step; 15], room: Room) {
  var stations = Stations { hub: Hub(), meters: [Meter(7, room), Meter(8, room: 2)] }
  for step in steps {
    stations.take_step(step)
    for which, meter in copy stations.meters {
      expect (meter.plan?.maps.size else 0) <= meter.room
      stations.check_reading(which, 0, :arrives)
      expect stations.hub.receive(meter.send_in_fallback("still here")) is :reading(_)
    }
  }

  // One offer is enough, unless it's stale.
  for which in 0..2 {
    offer = stations.hub.offer(stations.meters[which].address)
    _ = stations.meters[which].receive(offer) catch :stale_offer {
      stations.take_step(:negotiate(which, 0))
    }

    expect stations.hub.receive(stations.meters[which].send("mended")) is :reading(_)
  }
}

test "an old offer that's repeated leaves the link working" {
  var stations = Stations { hub: Hub(), meters: [Meter(7, room: 4), Meter(8, room: 2)] }
  for step in [Step.negotiate(0, 1), :negotiate(0, 2), :repeat_old_offer(0)] {
    stations.take_step(step)
  }

  expect stations.hub.receive(stations.meters[0].send("12.5")) is :reading(reading)
    and not reading.is_in_fallback
}

test "an old offer whose number was reused leads to refusals, and not to wrong readings" {
  var stations = Stations { hub: Hub(), meters: [Meter(7, room: 4), Meter(8, room: 2)] }
  for step in [Step.negotiate(0, 1), :restart_meter(0), :negotiate(0, 2), :repeat_old_offer(0)] {
    stations.take_step(step)
  }

  expect stations.hub.receive(stations.meters[0].send("12.5")) fails :unknown_map(7)
}

test "noise isn't taken for a frame" (noise: [Symbol; 24]) {
  var hub = Hub(), meter = Meter(7, room: 4)
  expect hub.receive(Recording { symbols: noise }) fails _
  expect meter.receive(Recording { symbols: noise }) fails _
}
