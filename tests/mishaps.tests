// Two meters and a hub share a wire, while frames are lost, repeated or mangled and stations
// restart.
import mainslink { Hub, Meter, Recording, Room, Slot, Symbol, Transmission, carriers, slots }

type Which = Int where 0 <= it <= 1

// Chooses how bad the line is during a sounding, so that different soundings lead to different
// plans.
type Weather = Int where 0 <= it <= 3
type Fate = arrives | lost | cut(u8) | hit(u8, Symbol)

type Step =
  | sound(Which, Weather, Fate)
  | offer(Which, Fate)
  | repeat_old_offer(u8)
  | send(Which, Slot, Fate)
  | negotiate(Which, Weather)
  | restart_hub
  | restart_meter(Which)

type Village { hub: Hub, meters: [Meter; 2], old_offers: List<Recording> = [] }

fn after(take frame: Transmission, fate: Fate) -> Recording {
  var symbols = (take frame).list()
  match fate {
    :arrives => {}
    :lost => symbols.clear()
    :cut(size) => symbols.truncate(size)
    :hit(at, noise) => symbols[Int(at) % symbols.size] = noise
  }

  Recording { symbols }
}

// Adds an error that differs by slot, and that's too small to trouble the fallback mode.
fn weathered(take heard: Recording, weather: Weather) -> Recording {
  var symbols = take heard.symbols
  for index in 0..symbols.size {
    error = i16(weather * weather * weather * (10 + index % slots * 5))
    for edit level in symbols[index].quadrature { level = level.saturating_add(error) }
  }

  Recording { symbols }
}

// Every station hears every frame.
fn Village.broadcast(edit self, heard: Recording) {
  _ = @hub.receive(heard) catch _ {}
  for edit meter in @meters {
    _ = meter.receive(heard) catch _ {}
  }
}

fn Village.take_step(edit self, step: Step) {
  match step {
    :sound(which, weather, fate) => {
      @broadcast(weathered(after(@meters[which].sound(), fate), weather))
    }
    :offer(which, fate) => {
      offer = @hub.offer(@meters[which].address)
      @old_offers.push(after(offer, :arrives))
      @broadcast(after(offer, fate))
    }
    :repeat_old_offer(pick) => if not @old_offers.is_empty() {
      @broadcast(@old_offers[Int(pick) % @old_offers.size])
    }
    :send(which, start, fate) => @check_reading(which, start, fate)
    :negotiate(which, weather) => {
      @take_step(:sound(which, weather, :arrives))
      @take_step(:offer(which, :arrives))
    }
    :restart_hub => @hub = Hub()
    :restart_meter(which) => @meters[which] = Meter(@meters[which].address, @meters[which].room)
  }
}

fn Village.check_reading(edit self, which: Which, start: Slot, fate: Fate) {
  meter = @meters[which]
  sent = "meter {meter.address} has counted 1204.5 kWh"
  is_known =
    meter.plan is not some(plan) or @hub.link(meter.address)?.plan?.encode() == plan.encode()
  heard = after(meter.send(sent, start), fate)
  event = @hub.receive(heard) catch refusal {
    if fate is :arrives {
      expect not is_known and refusal == :unknown_map(meter.address)
    }

    return
  }

  expect is_known
  expect event is :reading(reading)
    and reading.meter == meter.address
    and reading.bytes == sent.bytes
}

test "readings are right or refused, and the link can be mended" (steps: [Step; 12], room: Room) {
  var village = Village { hub: Hub(), meters: [Meter(7, room), Meter(8, room: 2)] }
  for step in steps {
    village.take_step(step)
    for which, meter in copy village.meters {
      expect (meter.plan?.maps.size else 0) <= meter.room
      village.check_reading(which, 0, :arrives)
      expect village.hub.receive(meter.send_in_fallback("still here")) is :reading(_)
    }
  }

  // One offer is enough, unless it's stale.
  for which in 0..2 {
    offer = village.hub.offer(village.meters[which].address)
    _ = village.meters[which].receive(offer) catch :stale_offer {
      village.take_step(:negotiate(which, 0))
    }

    expect village.hub.receive(village.meters[which].send("mended")) is :reading(_)
  }
}

test "an old offer that's repeated leaves the link working" {
  var village = Village { hub: Hub(), meters: [Meter(7, room: 4), Meter(8, room: 2)] }
  for step in [Step.negotiate(0, 1), :negotiate(0, 2), :repeat_old_offer(0)] {
    village.take_step(step)
  }

  expect village.hub.receive(village.meters[0].send("12.5")) is :reading(reading)
    and not reading.is_in_fallback
}

test "an old offer whose number was reused leads to refusals, and not to wrong readings" {
  var village = Village { hub: Hub(), meters: [Meter(7, room: 4), Meter(8, room: 2)] }
  for step in [Step.negotiate(0, 1), :restart_meter(0), :negotiate(0, 2), :repeat_old_offer(0)] {
    village.take_step(step)
  }

  expect village.hub.receive(village.meters[0].send("12.5")) fails :unknown_map(7)
}

test "noise isn't taken for a frame" (noise: [Symbol; 24]) {
  var hub = Hub(), meter = Meter(7, room: 4)
  expect hub.receive(Recording { symbols: noise }) fails _
  expect meter.receive(Recording { symbols: noise }) fails _
}
