// A hub and a meter on a line, with a caller that carries their frames.
import mainslink {
  Dimmer, Ending, Hub, Line, LogNumber, LogSize, Margin, Meter, MeterEvent, MeterLog, Mill, Reading,
  Recording, Refusal, Room, Transmission,
}
import random

// How many bytes an answer has before its piece.
const answer_overhead = 20

pub type Losses = nothing | everything | answers | by_maps | one_in_five(random.Rng)

pub data Site {
  hub: Hub,
  meter: Meter,
  line: Line,
  losses: Losses = :nothing,

  // Frames then skip the line, so they arrive just as they were sent, and take no time.
  is_noiseless: Bool = false,

  // The meter's answers so far, and those that the hub is to hear in place of its next.
  answers: List<Transmission> = [],
  substitutes: List<Transmission> = [],
}

// The usual site, whose line runs past a mill and a dimmer.
pub fn Site.new(metres: u16 = 600, seed: Int = 1, room: Room = 3, margin: Margin = 3) -> Site {
  var site = Site.quiet(metres, seed, room, margin)
  site.line.switch_on(:mill(Mill { khz: 42, decibels: 35 }))
  site.line.switch_on(:dimmer(Dimmer { slot: 3, decibels: 32 }))
  site
}

// A site whose line has only its background noise.
pub fn Site.quiet(metres: u16 = 600, seed: Int = 1, room: Room = 3, margin: Margin = 3) -> Site {
  Site { hub: Hub(margin), meter: Meter(7, room), line: Line(metres, seed) }
}

pub fn Site.noiseless(room: Room = 3) -> Site { Site { ..Site(room: room), is_noiseless: true } }

pub fn drawn_bytes(size: Size, seed: Int = 1) -> List<u8> {
  var rng = random.new(seed)
  rng.bytes(size)
}

pub fn log_of(number: LogNumber, bytes: [u8]) -> MeterLog { MeterLog { number, bytes } }

pub fn drawn(number: LogNumber, size: Size, seed: Int = 1) -> MeterLog {
  log_of(number, drawn_bytes(size, seed))
}

pub fn month() -> MeterLog { drawn(1, 14_100) }

// Returns the frame as it arrives.
fn Site.carry(edit self, take frame: Transmission) -> Recording {
  if @is_noiseless { Recording { symbols: (take frame).list() } } else { @line.carry(frame) }
}

// A frame that's lost still takes its time on the line.
fn Site.carry_or_lose(edit self, take frame: Transmission) -> Recording? {
  header = frame.header
  heard = @carry(frame)
  is_lost = match edit @losses {
    :nothing => false
    :everything => true
    :answers => header.kind.is_from_meter
    :by_maps => header.plan is not none
    :one_in_five(rng) => rng.below(5) == 0
  }

  if is_lost { none } else { heard }
}

pub fn Site.negotiate(edit self) {
  sounding = @carry(@meter.sound(@line.slot))
  expect @hub.receive(sounding) == :sounded(@meter.address)
  offer = @carry(@hub.offer(@meter.address, @line.slot))
  expect @meter.receive(offer) == :maps_changed
}

// Sends a reading, and returns whether it arrived. It's never allowed to arrive changed.
pub fn Site.delivers(edit self, bytes: [u8]) -> Bool {
  heard = @carry(@meter.send(bytes, @line.slot))
  event = @hub.receive(heard) catch _ { return false }
  is_in_fallback = @meter.plan is none
  expect event == :reading(Reading { meter: @meter.address, bytes, is_in_fallback })
  true
}

// Makes the meter anew, with its saved sounding number.
pub fn Site.restart_meter(edit self) {
  @meter = Meter(@meter.address, @meter.room, first_sounding: @meter.next_sounding)
}

pub fn Site.has_one_plan(self) -> Bool {
  @meter.plan is some(plan) and plan.encode() == @hub.link(@meter.address)?.plan?.encode()
}

// What came of one of the hub's frames.
pub data Exchange {
  frame: Transmission,

  // What the meter made of it, and why either end refused a frame.
  event: MeterEvent? = none,
  refusal: Refusal? = none,

  // The size of the meter's piece, if the hub took one.
  bytes_taken: Int? = none,
}

// Carries one of the hub's frames to the meter, and any answer back.
pub fn Site.exchange(edit self, frame: Transmission) -> Exchange {
  expect frame.header.plan is none
  heard = @carry_or_lose(frame) else return Exchange { frame }
  event = @meter.receive(heard) catch refusal { return Exchange { frame, refusal } }
  answer = @meter.answer(event, @line.slot) else return Exchange { frame, event }
  @answers.push(answer)

  sent = if @substitutes.is_empty() { answer } else { @substitutes.remove(0) }
  size = sent.header.size - answer_overhead
  heard_back = @carry_or_lose(sent) else return Exchange { frame, event }
  at_hub = @hub.receive(heard_back) catch refusal { return Exchange { frame, event, refusal } }
  Exchange { frame, event, bytes_taken: if at_hub is :answered(_) { size } else { none } }
}

pub type CarriedTurn = exchanged(Exchange) | ended(Ending)

pub fn Site.carry_turn(edit self) -> CarriedTurn {
  match @hub.take_turn(@meter.address, @line.slot) {
    :send(frame) => :exchanged(@exchange(frame))
    :ended(ending) => :ended(ending)
  }
}

// Like `carry_turn`, for a test that only cares whether the collection has ended.
pub fn Site.take_turn(edit self) -> Ending? {
  if @carry_turn() is :ended(ending) { ending } else { none }
}

pub fn Site.finish(edit self) -> Ending {
  loop {
    if @take_turn() is some(ending) { return ending }
  }
}

pub fn Site.collect(edit self) -> Ending {
  @hub.collect(@meter.address)
  @finish()
}

// Starts a collection, and loses frames after these turns. Returns how many bytes the hub keeps.
pub fn Site.give_up_after(edit self, turns: Size, take losing: Losses = :everything) -> LogSize {
  @hub.collect(@meter.address)
  for _ in 0..turns { expect @take_turn() is none }
  @losses = losing
  :gave_up(held) = @finish().outcome else panic("the log takes more turns than that")
  @losses = :nothing
  held
}

// How many bytes of logs have been in the meter's answers.
pub fn Site.bytes_sent(self) -> Int {
  pieces = @answers.filter(answer => answer.header.kind == :piece)
  pieces.sum(answer => answer.header.size - answer_overhead)
}

// Confirms a log and carries the receipt, which the meter has to act on.
pub fn Site.confirm(edit self, log: MeterLog) {
  receipt = @hub.confirm(@meter.address, log, @line.slot)
  expect @meter.receive(@line.carry(receipt)) == :log_released(log.number)
  expect @meter.log() is none
}

// Gives the meter a log, which one collection has to hand over.
pub fn Site.fetch(edit self, log: MeterLog) {
  @meter.keep(log)
  expect @collect().outcome == :handed_over(log)
}

// Like `collect`, and also returns how long that took on the line.
pub fn Site.collect_timed(edit self) -> (Ending, Duration) {
  began = @line.elapsed
  ending = @collect()
  (ending, @line.elapsed - began)
}
