// Two months in the life of one meter, 600 m from the hub, past a rice mill and a tea shop's
// dimmer.
import mainslink {
  Dimmer, Ending, Hub, Line, Meter, MeterLog, Mill, Plan, Transmission, carriers, slots,
}

type Village { hub: Hub, meter: Meter, line: Line }

// The meter sounds the line, and the hub answers with maps. If either frame is lost, the meter just
// stays in the fallback mode.
fn Village.negotiate(edit self) {
  {
    _ = @hub.receive(@line.carry(@meter.sound(@line.slot)))
    _ = @meter.receive(@line.carry(@hub.offer(@meter.address, @line.slot)))
  } catch refusal {
    Console.print("  No maps were agreed: {refusal}.")
  }
}

fn days_readings() -> Text {
  List.filled_by(48, half_hour => "{half_hour},{120_450 + 37 * half_hour}\n").join("")
}

// Sends a day of half-hourly readings, and returns whether they arrived.
fn Village.report(edit self) -> Bool {
  frame = @meter.send(days_readings(), @line.slot)
  began = @line.elapsed
  event = @hub.receive(@line.carry(frame)) catch refusal {
    Console.print("  Refused: {refusal}.")
    return false
  }

  :reading(reading) = event else return false
  mode = if reading.is_in_fallback { "in the fallback mode" } else { "by the maps" }
  Console.print(
    "  {reading.bytes.size} bytes arrived {mode}, in {(@line.elapsed - began).ms()} ms."
  )
  true
}

// Carries one of the hub's frames, and any answer. The hub finds out for itself if either is lost.
fn Village.exchange(edit self, take frame: Transmission) {
  event = @meter.receive(@line.carry(frame)) catch _ { return }
  if event is :log_released(number) { Console.print("  The meter has let log {number} go.") }
  answer = @meter.answer(event, @line.slot) else return
  _ = @hub.receive(@line.carry(answer)) catch _ {}
}

fn Village.collect(edit self) {
  began = @line.elapsed
  @hub.collect(@meter.address)
  loop {
    match @hub.take_turn(@meter.address, @line.slot) {
      :send(frame) => @exchange(frame)
      :ended(ending) => return @settle(ending, @line.elapsed - began)
    }
  }
}

fn Village.settle(edit self, ending: Ending, time: Duration) {
  turns = ending.turns.with_noun("turn", "turns")
  effort = "{turns}, {ending.soundings.with_noun("sounding", "soundings")} and {time.ms()} ms"
  match ending.outcome {
    :handed_over(log) => {
      Console.print("  Log {log.number} has {log.bytes.size} bytes, and took {effort}.")
      @exchange(@hub.confirm(@meter.address, log, @line.slot))
    }
    :nothing_new => Console.print("  There's nothing new, after {effort}.")
    :gave_up(held) => Console.print("  The hub gave up with {held} bytes, after {effort}.")
  }
}

fn month(number: u32) -> MeterLog { MeterLog { number, bytes: days_readings().repeat(30).bytes } }

fn draw(plan: Plan) {
  Console.print("\n  slot map  31 kHz{" ".repeat(carriers - 12)}94 kHz")
  for slot in 0..slots {
    map = plan.map_for(slot)
    number = plan.maps.find(map) else panic("a slot's map is one of the plan's")
    row = List.filled_by(carriers, carrier => "{Char(".123456789X"[map.bits(carrier)])}").join("")
    Console.print("  {"{slot}".pad_start(4)} {"{number}".pad_start(3)}  {row}")
  }

  Console.print("")
}

fn kilobits_a_second(bits_per_cycle: Int) -> Text {
  (F64(bits_per_cycle * 50) / 1000.0).to_fixed(1)
}

fn compare_rooms(line: Line) {
  Console.print(
    "  {kilobits_a_second(mainslink.fallback_bits_per_cycle).pad_start(6)} kbit/s in the fallback mode"
  )
  for room in [1, 2, 3, 4, 16] {
    var trial = Village { hub: Hub(), meter: Meter(7, room), line }
    trial.negotiate()
    plan = trial.meter.plan else continue
    rate = kilobits_a_second(plan.bits_per_cycle()).pad_start(6)
    Console.print(
      "  {rate} kbit/s with {room.with_noun("map", "maps")}, in {plan.encode().size} bytes"
    )
  }
}

fn main() {
  var village = Village { hub: Hub(), meter: Meter(7, room: 3), line: Line(600, seed: 2027) }
  village.line.switch_on(:mill(Mill { khz: 42, decibels: 35 }))
  village.line.switch_on(:dimmer(Dimmer { slot: 3, decibels: 32 }))

  Console.print("The meter is new, and has no maps.")
  _ = village.report()

  Console.print("It sounds the line, and gets three maps of the bits on each carrier.")
  village.negotiate()
  if village.meter.plan is some(plan) { draw(plan) }
  _ = village.report()

  Console.print("A second mill starts up.")
  village.line.switch_on(:mill(Mill { khz: 63, decibels: 45 }))
  if not village.report() {
    Console.print("The hub asks for another sounding.")
    request = village.line.carry(village.hub.ask_for_sounding(7, village.line.slot))
    if village.meter.receive(request) is :sounding_wanted { village.negotiate() }
    if village.meter.plan is some(plan) { draw(plan) }
    _ = village.report()
  }

  Console.print("The hub loses power, and forgets the maps.")
  village.hub = Hub()
  if not village.report() {
    Console.print("It has none to offer, so its offer sends the meter back to the fallback mode.")
    _ = village.meter.receive(village.line.carry(village.hub.offer(7, village.line.slot)))
    _ = village.report()
  }

  Console.print("\nWhat a meter's memory is worth on this line:")
  compare_rooms(village.line)

  Console.print("\nThe month ends, and the hub collects the meter's log.")
  village.meter.keep(month(1))
  village.collect()

  Console.print("By the end of the next, a third mill has spoiled the maps.")
  village.line.switch_on(:mill(Mill { khz: 75, decibels: 20 }))
  village.meter.keep(month(2))
  village.collect()

  Console.print("The hub asks once more.")
  village.collect()
}
