// Soundings and offers are delayed, repeated or lost, while a mill changes the line and stations
// restart.
import mainslink { Hub, Line, Meter, Mill, Recording, Room, Transmission }

// The frequency of the mill that runs during a sounding.
type Khz = u8 where 31 <= it <= 94

// Chooses among the frames that have been made, counting back from the newest.
type Age = Int where 0 <= it <= 3

type Step =
  | make_sounding(Khz)
  | deliver_sounding(Age)
  | make_offer
  | deliver_offer(Age)
  | negotiate(Khz)
  | restart_hub
  | restart_meter

// Here a sounding is known by its place in `soundings`, and not by anything on the wire.
type KeptOffer { frame: Transmission, answers: Size? }

type Negotiations {
  hub: Hub,
  meter: Meter,
  soundings: List<Recording> = [],
  offers: List<KeptOffer> = [],
  last_made: Size? = none,
  last_heard: Size? = none,
}

fn Negotiations.take_step(edit self, step: Step) {
  match step {
    :make_sounding(khz) => {
      var line = Line(600, seed: @soundings.size)
      line.switch_on(:mill(Mill { khz, decibels: 45 }))
      @last_made = @soundings.size
      @soundings.push(line.carry(@meter.sound()))
    }
    :deliver_sounding(age) => {
      index = max(@soundings.size - 1 - age, 0)
      expect @hub.receive(@soundings[index]) == :sounded(7)
      @last_heard = index
    }
    :make_offer => @offers.push(KeptOffer { frame: @hub.offer(7), answers: @last_heard })
    :deliver_offer(age) => @deliver(@offers[max(@offers.size - 1 - age, 0)])
    :negotiate(khz) => {
      for part in [Step.make_sounding(khz), :deliver_sounding(0), :make_offer, :deliver_offer(0)] {
        @take_step(part)
      }

      expect @meter.plan is some(plan) and plan.encode() == @hub.link(7)?.plan?.encode()
    }
    :restart_hub => {
      @hub = Hub()
      @last_heard = none
    }
    :restart_meter => {
      @meter = Meter(7, @meter.room, first_sounding: @meter.next_sounding)
      @last_made = none
    }
  }
}

fn Negotiations.deliver(edit self, offer: KeptOffer) {
  if offer.answers is none or offer.answers == @last_made {
    expect @meter.receive(offer.frame) == :maps_changed
    expect (@meter.plan is none) == (offer.answers is none)
  } else {
    before = @meter.plan?.encode()
    expect @meter.receive(offer.frame) fails :stale_offer
    expect @meter.plan?.encode() == before
  }
}

// What a hub makes of the meter's latest sounding, if that's all that it has heard.
fn Negotiations.latest_plan(self) -> List<u8>? {
  var hub = Hub()
  _ = hub.receive(@soundings[try @last_made])
  hub.link(7)?.plan?.encode()
}

test "a meter only holds maps from its latest sounding" (steps: [Step; 10], room: Room) {
  var negotiations = Negotiations { hub: Hub(), meter: Meter(7, room) }
  negotiations.take_step(:negotiate(42))
  for step in steps {
    negotiations.take_step(step)
    expect negotiations.meter.plan is none
      or negotiations.meter.plan?.encode() == negotiations.latest_plan()
  }

  // Whatever went before, this leaves both ends with the same plan.
  negotiations.take_step(:negotiate(63))
}
