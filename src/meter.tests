import ../tests/helpers/site { log_of }
import ./band { Bits, carriers, slots }
import ./header { Kind }
import ./piece { Answer, Piece }
import ./plan { PlanName }
import ./signal { Recording }
import ./tone_map { ToneMap }

// Returns a plan with this many different maps.
fn plan_with(count: Room) -> Plan {
  var maps = [ToneMap.of([0; carriers]); slots]
  for slot in 0..slots {
    var bits: [Bits; carriers] = [4; carriers]
    bits[slot % count] = 5
    maps[slot] = ToneMap.of(bits)
  }

  Plan.fit(maps, slots)
}

// This answers a new meter's first sounding.
fn payload_for(plan: Plan) -> List<u8> { Offer { plan, answers: 0 }.encode() }

fn offer(payload: [u8]) -> Transmission { frame.in_fallback(7, :offer, payload, 0) }

fn meter_with_plan() -> Meter {
  var meter = Meter(7, room: 2)
  _ = meter.sound()
  expect meter.receive(offer(payload_for(plan_with(1)))) == :maps_changed
  meter
}

test "a meter uses the fallback mode until it's offered a plan" {
  expect Meter(7, room: 2).send("12.5").header.plan is none
  expect meter_with_plan().send("12.5").header.plan == plan_with(1).name()
  expect meter_with_plan().send_in_fallback("12.5").header.plan is none
}

test "a meter takes as many maps as it has room for, and no more" {
  (room, count) = (each(1, 4, 16), each(1, 4, 5, 16))
  var meter = Meter(7, room)
  _ = meter.sound()
  if count <= room {
    expect meter.receive(offer(payload_for(plan_with(count)))) == :maps_changed
    expect meter.plan?.maps == plan_with(count).maps
  } else {
    expect meter.receive(offer(payload_for(plan_with(count)))) fails :too_many_maps
    expect meter.plan is none
  }
}

test "sounding, or an empty offer, puts a meter back in the fallback mode" {
  var sounded = meter_with_plan(), told = meter_with_plan()
  _ = sounded.sound()
  expect told.receive(offer([])) == :maps_changed
  expect sounded.plan is none and told.plan is none
}

test "an offer that's cut short or damaged leaves the old plan whole" {
  var meter = meter_with_plan(), symbols = offer(payload_for(plan_with(2))).list()
  expect meter.receive(Recording { symbols: symbols[..symbols.size - 1] }) fails :cut_short(7)
  for index in 64..72 { symbols[index] = symbols[index - 32] }
  symbols[64..72].reverse()
  expect meter.receive(Recording { symbols }) fails :damaged(7)
  expect meter.plan?.maps == plan_with(1).maps
}

test "an offer that isn't a usable plan is refused" {
  var meter = meter_with_plan()
  no_bits = payload_for(Plan.fit([ToneMap.of([0; carriers]); slots], 1))
  expect meter.receive(offer(no_bits)) fails :malformed(7)
  expect meter.receive(offer("not a plan")) fails :malformed(7)
  expect meter.plan?.maps == plan_with(1).maps
}

test "a stale offer that has another fault is refused for that" {
  var meter = Meter(7, room: 2), other = Meter(8, room: 2)
  var symbols = offer(payload_for(plan_with(2))).list()
  expect meter.receive(Recording { symbols }) fails :stale_offer
  expect other.receive(Recording { symbols }) fails :not_for_us
  expect meter.receive(offer(payload_for(plan_with(3)))) fails :too_many_maps
  expect meter.receive(Recording { symbols: symbols[..symbols.size - 1] }) fails :cut_short(7)
  symbols[64..72].reverse()
  expect meter.receive(Recording { symbols }) fails :damaged(7)
}

test "a sounding's payload, worked by hand" {
  var meter = Meter(7, room: 3, first_sounding: 0x1234)
  var sent = meter.sound()
  header = frame.read_header(edit sent)
  expect frame.read_in_fallback(edit sent, header) == [3, 0x34, 0x12]
}

test "an offer that's spread by a plan is refused, even by the meter's own" {
  var meter = meter_with_plan()
  spread = frame.by_plan(7, :reading, payload_for(plan_with(2)), 0, Frozen.of(plan_with(1))).list()
  expect meter.receive(Recording { symbols: spread }) fails :not_for_us

  // Nor does it help to put an offer's header in front.
  spliced = offer(payload_for(plan_with(2))).list()[..8] + spread[8..]
  expect meter.receive(Recording { symbols: spliced }) fails :cut_short(7)
  expect meter.plan?.maps == plan_with(1).maps
}

test "a meter hears the hub's frames to it, and no others" {
  var meter = meter_with_plan()
  expect meter.receive(frame.in_fallback(7, :command, "read", 0)) == :command("read".bytes)
  expect meter.receive(frame.in_fallback(7, :sounding_request, [], 0)) == :sounding_wanted
  expect meter.receive(frame.in_fallback(8, each(Kind.all), [], 0)) fails :not_for_us
  expect meter.receive(meter.send_in_fallback("an echo")) fails :not_for_us
  expect meter.plan is not none
}

test "a reading that's too long is refused in either mode" {
  expect meter_with_plan().send([0; 4096]) fails TooLong { size: 4096 }
  expect Meter(7, room: 1).send([0; 4096]) fails TooLong { size: 4096 }
}

test "a frame that announces more than the hub ever puts in it is refused from its header" {
  (kind, most) = each((Kind.sounding_request, 0), (Kind.receipt, 14), (Kind.piece_request, 12))
  symbols = frame.in_fallback(7, kind, List.filled(each(most + 1, 4095), u8(0)), 0).list()
  heard = Recording { symbols: symbols[..each(8, symbols.size)] }
  var meter = Meter(7, room: 3), other = Meter(8, room: 1, max_command: 0)
  expect meter.receive(heard) fails :malformed(7)
  expect other.receive(heard) fails :not_for_us
}

fn receipt_for(log: MeterLog) -> Transmission {
  id = LogId.of(log) else panic("the log isn't too long")
  frame.in_fallback(7, :receipt, id.encode(), 0)
}

test "a meter holds one log at a time, of up to 65,535 bytes" {
  var meter = Meter(7, room: 1)
  expect meter.keep(log_of(1, List.filled(65_536, u8(1)))) fails :log_too_long
  expect meter.log() is none

  first = log_of(1, List.filled(each(0, 65_535), u8(1)))
  meter.keep(first)
  expect meter.keep(each(first, log_of(2, "next"))) fails :has_a_log
  expect meter.log() == first
}

test "a meter lets go of a log for its own receipt, and for no other" {
  var meter = meter_with_plan()
  log = log_of(1, "month")
  meter.keep(log)
  for other in [log_of(2, "month"), log_of(1, "mouth"), log_of(1, "")] {
    expect meter.receive(receipt_for(other)) fails :stale_receipt
  }

  expect meter.receive(frame.in_fallback(7, :receipt, [1, 0, 0, 0], 0)) fails :malformed(7)
  expect meter.log() == log

  expect meter.receive(receipt_for(log)) == :log_released(1)
  expect meter.log() is none and meter.plan is not none
  expect meter.receive(receipt_for(log)) fails :stale_receipt
}

// Asks for what follows these bytes. Returns the meter's answer, and whether it went by maps.
fn ask(edit meter: Meter, fetched: [u8], plan: PlanName?) -> (Answer?, Bool) {
  start_check = piece.check_of(fetched)
  request = PieceRequest { turn: 5, offset: fetched.size, plan, fallback_size: 3, start_check }
  event = meter.receive(frame.in_fallback(7, :piece_request, request.encode(), 0))
  var sent = meter.answer(event, start: 9) else panic("a request is always answered")
  header = frame.read_header(edit sent)
  expect header.meter == 7 and header.kind == :piece and header.start == 9
  if header.plan is none {
    return (Answer.decode(frame.read_in_fallback(edit sent, header)), false)
  }

  (Answer.decode(frame.read_by_plan(edit sent, header, plan_with(1))), true)
}

fn answer_with(log: MeterLog, from: Int, to: Int) -> Answer? {
  Answer {
    turn: 5,
    piece: Piece { id: try LogId.of(log), offset: from, bytes: log.bytes[from..to] },
  }
}

test "a piece fills a frame by the named plan, and is short if the meter hasn't that plan" {
  var meter = meter_with_plan()
  log = log_of(1, List.filled_by(5000, at => u8(at % 251)))
  meter.keep(log)
  expect ask(edit meter, log.bytes[..10], plan_with(1).name()) == (answer_with(log, 10, 4085), true)
  expect ask(edit meter, log.bytes[..10], plan_with(2).name()) == (answer_with(log, 10, 13), false)
  expect ask(edit meter, log.bytes[..10], none) == (answer_with(log, 10, 13), false)
}

test "a piece stops at the end of the log, and a meter with no log says so" {
  var meter = Meter(7, room: 1, max_command: 0)
  expect ask(edit meter, "", none).0 == Answer { turn: 5, piece: none }

  log = log_of(1, "month")
  meter.keep(log)
  expect ask(edit meter, "mont", none).0 == answer_with(log, 4, 5)
  expect ask(edit meter, "month", none).0 == answer_with(log, 5, 5)
}

test "a meter begins again from the start if the hub's bytes aren't its log's" {
  var meter = Meter(7, room: 1)
  log = log_of(1, "month")
  meter.keep(log)
  for fetched in ["w", "mouth", "months", "x".repeat(65_535)] {
    expect ask(edit meter, fetched, none).0 == answer_with(log, 0, 3)
  }
}

test "a meter answers a request for a sounding with a new one, and has no answer to other events" {
  var meter = meter_with_plan()
  expect meter.answer(
    each(MeterEvent.maps_changed, :command([]), :log_released(1), :log_continued(2))
  ) is none
  expect meter.answer(:sounding_wanted)?.header.kind == :sounding
  expect meter.next_sounding == 2 and meter.plan is none
}
