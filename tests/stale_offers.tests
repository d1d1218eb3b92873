// A meter only takes maps that answer its latest sounding.
import mainslink { Appliance, Hub, Line, Meter, Mill, Recording, Room, Transmission }
import ./helpers/site { Site, drawn_bytes }

const new_mill = Appliance.mill(Mill { khz: 63, decibels: 45 })
const mills_carrier = 63 - 31

test "an offer from before the latest sounding is refused, and the current one can be repeated" {
  var site = Site.quiet()
  site.negotiate()
  stale = site.hub.offer(7)
  site.line.switch_on(new_mill)
  site.negotiate()
  expect (try site.hub.link(7)).survey.qualities[0][mills_carrier] == -6

  expect site.meter.receive(site.line.carry(stale)) fails :stale_offer
  expect site.meter.plan?.encode() == site.hub.link(7)?.plan?.encode()
  expect (try site.meter.plan).map_for(0).bits(mills_carrier) == 0
  expect site.delivers("1204.5 kWh")

  for _ in 0..2 {
    expect site.meter.receive(site.line.carry(site.hub.offer(7))) == :maps_changed
  }
}

test "a new offer is stale too, if it arrives while a sounding waits to be sent" {
  var site = Site.quiet()
  site.negotiate()
  site.line.switch_on(new_mill)
  waiting = site.meter.sound()
  expect site.meter.receive(site.line.carry(site.hub.offer(7))) fails :stale_offer
  expect site.meter.plan is none and site.delivers("1204.5 kWh")

  expect site.hub.receive(site.line.carry(waiting)) == :sounded(7)
  expect site.meter.receive(site.line.carry(site.hub.offer(7))) == :maps_changed
  expect (try site.meter.plan).map_for(0).bits(mills_carrier) == 0
}

test "the hub takes an old sounding, but the meter refuses the offer that answers it" {
  var site = Site.quiet()
  stale = site.line.carry(site.meter.sound())
  site.line.switch_on(new_mill)
  site.negotiate()

  expect site.hub.receive(stale) == :sounded(7)
  expect site.meter.receive(site.line.carry(site.hub.offer(7))) fails :stale_offer
  expect (try site.meter.plan).map_for(0).bits(mills_carrier) == 0

  site.negotiate()
  expect site.meter.plan is not none and site.delivers(drawn_bytes(470))
}

test "a meter that keeps its next number across a power cut refuses an offer from before it" {
  var site = Site.quiet()
  site.negotiate()
  stale = site.hub.offer(7)
  expect site.meter.next_sounding == 1

  site.restart_meter()
  expect site.meter.receive(site.line.carry(stale)) fails :stale_offer
  site.negotiate()
  expect site.meter.receive(site.line.carry(stale)) fails :stale_offer
  expect site.meter.plan is not none
}

test "a meter that hasn't sounded takes no maps, even with the number that it will use first" {
  var site = Site.quiet()
  site.negotiate()
  site.meter = Meter(7, room: 3)
  expect site.meter.receive(site.line.carry(site.hub.offer(7))) fails :stale_offer
}

test "sounding numbers go from 65,535 to 0" {
  var site = Site.quiet()
  site.meter = Meter(7, room: 3, first_sounding: 65_535)
  site.negotiate()
  stale = site.hub.offer(7)
  expect site.meter.next_sounding == 0

  site.negotiate()
  expect site.meter.receive(site.line.carry(stale)) fails :stale_offer
  expect site.meter.plan is not none
}

test "a sounding's number takes no time on the wire" {
  (room, offer_symbols) = each((1, 64), (3, 128), (16, 544))
  var site = Site.quiet()
  site.meter = Meter(7, room, first_sounding: 65_535)
  expect site.hub.offer(7).count() == 16
  site.negotiate()
  expect site.meter.plan?.maps.size == room and site.hub.offer(7).count() == offer_symbols
  expect site.meter.sound().count() == 528
}

test "an offer with no maps is never stale" {
  var site = Site.quiet()
  has_sounded = each(true, false)
  if has_sounded { site.negotiate() }
  site.hub = Hub()
  expect site.meter.receive(site.line.carry(site.hub.offer(7))) == :maps_changed
  expect site.meter.plan is none and site.delivers("1204.5 kWh")
}

// The proof that a meter's plan is safe stops here, since the two copies have one number.
test "if a sounding is sent twice, a stale offer overloads a carrier until the hub offers again" {
  var site = Site.quiet()
  sent_twice = site.meter.sound()
  expect site.hub.receive(site.line.carry(sent_twice)) == :sounded(7)
  stale = site.hub.offer(7)
  site.line.switch_on(new_mill)
  expect site.hub.receive(site.line.carry(sent_twice)) == :sounded(7)

  expect site.meter.receive(site.line.carry(stale)) == :maps_changed
  expect (try site.meter.plan).map_for(0).bits(mills_carrier) == 8
  expect site.hub.receive(site.line.carry(site.meter.send("1204.5 kWh"))) fails :unknown_map(7)

  expect site.meter.receive(site.line.carry(site.hub.offer(7))) == :maps_changed
  expect (try site.meter.plan).map_for(0).bits(mills_carrier) == 0
  expect site.delivers("1204.5 kWh")
}

test "a stale offer that shares the name of a slower plan makes long readings look cut short" {
  var site = Site.quiet(seed: 4191)
  sent_twice = site.meter.sound()
  _ = site.hub.receive(site.line.carry(sent_twice))
  stale = site.hub.offer(7)
  site.line.switch_on(new_mill)
  _ = site.hub.receive(site.line.carry(sent_twice))
  expect site.meter.receive(site.line.carry(stale)) == :maps_changed
  expect site.hub.link(7)?.plan?.name() == site.meter.plan?.name()
  expect site.hub.receive(site.line.carry(site.meter.send(drawn_bytes(470)))) fails :cut_short(7)

  site.negotiate()
  expect site.delivers(drawn_bytes(470))
}

// The rest is one drawn test. Soundings and offers are delayed, repeated or lost, while a mill
// changes the line and stations restart.

// The frequency of the mill that runs during a sounding.
type Khz = u8 where 31 <= it <= 94

// Chooses among the frames that have been made, counting back from the newest.
type Age = Int where 0 <= it <= 3

type Step =
  | make_sounding(Khz)
  | deliver_sounding(Age)
  | make_offer
  | deliver_offer(Age)
  | negotiate(Khz)
  | restart_hub
  | restart_meter

// Here a sounding is known by its place in `soundings`, and not by anything on the wire.
type KeptOffer { frame: Transmission, answers: Size? }

type Negotiations {
  hub: Hub,
  meter: Meter,
  soundings: List<Recording> = [],
  offers: List<KeptOffer> = [],
  last_made: Size? = none,
  last_heard: Size? = none,
}

fn Negotiations.take_step(edit self, step: Step) {
  match step {
    :make_sounding(khz) => {
      var line = Line(600, seed: @soundings.size)
      line.switch_on(:mill(Mill { khz, decibels: 45 }))
      @last_made = @soundings.size
      @soundings.push(line.carry(@meter.sound()))
    }
    :deliver_sounding(age) => {
      index = max(@soundings.size - 1 - age, 0)
      expect @hub.receive(@soundings[index]) == :sounded(7)
      @last_heard = index
    }
    :make_offer => @offers.push(KeptOffer { frame: @hub.offer(7), answers: @last_heard })
    :deliver_offer(age) => @deliver(@offers[max(@offers.size - 1 - age, 0)])
    :negotiate(khz) => {
      for part in [Step.make_sounding(khz), :deliver_sounding(0), :make_offer, :deliver_offer(0)] {
        @take_step(part)
      }

      expect @meter.plan is some(plan) and plan.encode() == @hub.link(7)?.plan?.encode()
    }
    :restart_hub => {
      @hub = Hub()
      @last_heard = none
    }
    :restart_meter => {
      @meter = Meter(7, @meter.room, first_sounding: @meter.next_sounding)
      @last_made = none
    }
  }
}

fn Negotiations.deliver(edit self, offer: KeptOffer) {
  if offer.answers is none or offer.answers == @last_made {
    expect @meter.receive(offer.frame) == :maps_changed
    expect (@meter.plan is none) == (offer.answers is none)
  } else {
    before = @meter.plan?.encode()
    expect @meter.receive(offer.frame) fails :stale_offer
    expect @meter.plan?.encode() == before
  }
}

// What a hub makes of the meter's latest sounding, if that's all that it has heard.
fn Negotiations.latest_plan(self) -> List<u8>? {
  var hub = Hub()
  _ = hub.receive(@soundings[try @last_made])
  hub.link(7)?.plan?.encode()
}

test "a meter only holds maps from its latest sounding" (steps: [Step; 10], room: Room) {
  var negotiations = Negotiations { hub: Hub(), meter: Meter(7, room) }
  negotiations.take_step(:negotiate(42))
  for step in steps {
    negotiations.take_step(step)
    expect negotiations.meter.plan is none
      or negotiations.meter.plan?.encode() == negotiations.latest_plan()
  }

  // Whatever went before, this leaves both ends with the same plan.
  negotiations.take_step(:negotiate(63))
}
