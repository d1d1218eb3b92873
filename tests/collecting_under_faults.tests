// Two meters' logs are collected while frames are lost, damaged, delayed or repeated, the logs
// grow, and both ends restart.
import mainslink { Hub, Meter, MeterLog, Recording, Transmission }
import ./helpers/site { drawn, drawn_bytes }
import ./helpers/wire { Fate, Wire }

// There are few of each, so that logs often share a number, a size or their contents.
type Few = Int where 0 <= it <= 1
type Length = Int where 0 <= it <= 3

const sizes = [0, 12, 200, 4200]

type Step =
  | give(Few, Few, Length, Few)
  | add(Few, Length, Few)
  | turn(Few, Fate, Fate)
  | good_turns(Few, Length)
  | confirm(Few, Fate)
  | replay(u8)
  | forget(Few)
  | restart_hub
  | restart_meter(Few, Bool)

// A meter, and what its history allows.
type House {
  meter: Meter,

  // Each log as it was given, and as each addition or receipt should have left it.
  given: List<MeterLog> = [],
  confirmed: List<MeterLog> = [],
  held_in_this_collection: List<MeterLog> = [],
  at_latest_answer: MeterLog? = none,
  is_collecting: Bool = false,
  last_handed_over: MeterLog? = none,
  last_confirmed: MeterLog? = none,
}

type Cooperative {
  hub: Hub,
  houses: [House; 2],
  wire: Wire = Wire {},

  // Whether the hub's caller carries the number of its next turn across a restart.
  saves_turns: Bool,
}

// Every station hears the frame, and a meter's answer meets the second fate.
fn Cooperative.send(edit self, frame: Transmission, fate: Fate, answers_fate: Fate = :arrives) {
  heard = @wire.carry(frame, fate)
  _ = @hub.receive(heard) catch _ {}
  for which in 0..2 {
    if @houses[which].hear(heard) is some(answer) { @send(answer, answers_fate) }
  }
}

fn House.hear(edit self, take heard: Recording) -> Transmission? {
  before: MeterLog? = copy @meter.log()
  event = @meter.receive(heard) catch _ {
    expect @meter.log() == before
    return none
  }

  if event is :log_released(number) {
    expect before is some(log) and log.number == number and @confirmed.has(log)
  } else if event is :log_continued(number) {
    whole = before else panic("the meter had no log")
    start = @at_latest_answer else panic("the meter hasn't answered with one")
    rest = MeterLog { number: whole.number +% 1, bytes: whole.bytes[start.bytes.size..] }
    expect @confirmed.has(start) and number == rest.number and @meter.log() == rest
    @given.push(rest)
    @held_in_this_collection.push(rest)
  } else {
    expect @meter.log() == before
  }

  if event is :piece_wanted(_) { @at_latest_answer = before }
  @meter.answer(event)
}

fn House.add(edit self, bytes: [u8]) {
  if @meter.log() is none {
    expect @meter.add_to_log(bytes) fails :no_log
    return
  }

  earlier = @given.last() else panic("the meter has a log")
  log = MeterLog { ..earlier, bytes: earlier.bytes + bytes }
  if log.bytes.size > 65_535 {
    expect @meter.add_to_log(bytes) fails :log_too_long
  } else {
    expect @meter.add_to_log(bytes) == 65_535 - log.bytes.size
    @given.push(log)
    @held_in_this_collection.push(log)
  }

  expect @meter.log() == @given.last()
}

// Returns whether the collection is still going.
fn Cooperative.take_turn(edit self, which: Few, fate: Fate, answers_fate: Fate) -> Bool {
  edit house = @houses[which]
  if not house.is_collecting {
    @hub.collect(house.meter.address, patience: 10)
    house.is_collecting = true
    house.held_in_this_collection = if house.meter.log() is some(log) { [log] } else { [] }
  }

  match @hub.take_turn(house.meter.address) {
    :send(frame) => {
      @send(frame, fate, answers_fate)
      return true
    }
    :ended(ending) => if ending.outcome is :handed_over(log) {
      expect house.given.has(log) and house.last_confirmed != log
      expect not @saves_turns or house.held_in_this_collection.has(log)
      house.last_handed_over = log
    }
  }

  house.is_collecting = false
  false
}

fn House.be_forgotten(edit self) {
  @is_collecting = false
  @last_handed_over = none
  @last_confirmed = none
}

fn Cooperative.take_step(edit self, step: Step) {
  match step {
    :give(which, number, length, seed) => {
      edit house = @houses[which]
      log = drawn(u32(number), sizes[length], seed)
      house.meter.keep(log) catch :has_a_log { return }
      house.given.push(log)
      house.held_in_this_collection.push(log)
    }
    :add(which, length, seed) => @houses[which].add(drawn_bytes(sizes[length], seed))
    :turn(which, fate, answers_fate) => _ = @take_turn(which, fate, answers_fate)
    :good_turns(which, length) => for _ in 0..=2 * length {
      if not @take_turn(which, :arrives, :arrives) { break }
    }
    :confirm(which, fate) => {
      edit house = @houses[which]
      log = house.last_handed_over else return
      receipt = @hub.confirm(house.meter.address, log)
      house.confirmed.push(log)
      house.last_confirmed = log
      @send(receipt, fate)
    }
    :replay(age) => if not @wire.frames.is_empty() {
      @send(@wire.frames[@wire.frames.size - 1 - Int(age) % @wire.frames.size], :arrives)
    }
    :forget(which) => {
      @hub.forget(@houses[which].meter.address)
      @houses[which].be_forgotten()
    }
    :restart_hub => {
      @hub = Hub(first_turn: if @saves_turns { @hub.next_turn } else { 0 })
      for edit house in @houses { house.be_forgotten() }
    }
    :restart_meter(which, has_saved) => {
      edit meter = @houses[which].meter
      meter = Meter(meter.address, meter.room, if has_saved { meter.next_sounding } else { 0 })
    }
  }
}

test "logs are right and kept until confirmed, and a quiet line then collects them" (
  steps: [Step; 125],
  saves_turns: Bool,
) {
  var cooperative = Cooperative {
    hub: Hub(),
    houses: [House { meter: Meter(7, room: 3) }, House { meter: Meter(8, room: 1) }],
    saves_turns,
  }

  for step in steps { cooperative.take_step(step) }

  for which in 0..2 {
    cooperative.houses[which].is_collecting = false
    while cooperative.take_turn(which, :arrives, :arrives) {}
    house = cooperative.houses[which]
    if house.meter.log() is some(log) {
      expect house.last_handed_over == log and house.last_confirmed != log
    }
  }
}
