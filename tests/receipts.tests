// Confirming logs, and the receipts that let a meter drop them.
import mainslink {
  Ending, Hub, LogNumber, Meter, MeterEvent, MeterLog, NotHandedOver, Transmission,
}
import random
import ./helpers/site { Exchange, Site, drawn, drawn_bytes, log_of, month }

test "a log is handed over until it's confirmed, and a lost receipt is sent again" {
  var site = Site()
  site.fetch(month())
  expect site.meter.log() == month()
  expect site.meter.keep(drawn(2, 470)) fails :has_a_log
  expect site.collect() == Ending { outcome: :handed_over(month()), turns: 1, soundings: 0 }
  expect site.hub.confirm(7, drawn(2, 470)) fails NotHandedOver { meter: 7 }

  kept = site.hub.confirm(7, month())
  expect site.collect() == Ending { outcome: :nothing_new, turns: 3, soundings: 0 }
  expect site.meter.log() is none

  namesake = drawn(1, 14_100, seed: 2)
  site.meter.keep(namesake)
  expect site.meter.receive(site.line.carry(kept)) fails :stale_receipt
  expect site.meter.log() == namesake and site.collect().outcome == :handed_over(namesake)
}

test "recorded answers don't bring back an earlier log, and an empty log isn't nothing" {
  var site = Site()
  site.fetch(drawn(1, 12))
  site.confirm(drawn(1, 12))
  recorded = site.answers
  site.fetch(drawn(2, 12))
  site.confirm(drawn(2, 12))

  site.substitutes = recorded
  expect site.collect().outcome == :nothing_new and site.substitutes.is_empty()

  site.fetch(drawn(4_294_967_295, 0))
  site.confirm(drawn(4_294_967_295, 0))
  expect site.meter.keep(drawn(3, 65_536)) fails :log_too_long
}

test "only the last log that was handed over from that meter can be confirmed" {
  var site = Site()
  (first, second) = (drawn(1, 12), drawn(1, 12, seed: 2))
  expect site.hub.confirm(7, first) fails NotHandedOver { meter: 7 }
  site.fetch(first)
  expect site.hub.confirm(8, first) fails NotHandedOver { meter: 8 }
  expect site.hub.confirm(7, each(second, drawn(2, 12), drawn(1, 65_536))) fails _

  site.meter = Meter(7, room: 3)
  site.fetch(second)
  expect site.hub.confirm(7, first) fails NotHandedOver { meter: 7 }
  _ = site.hub.confirm(7, second)
  site.confirm(second)
}

test "a hub that has restarted or forgotten the meter hands a confirmed log over again" {
  var site = Site()
  site.fetch(drawn(1, 12))
  _ = site.hub.confirm(7, drawn(1, 12))
  if each(true, false) { site.hub.forget(7) } else { site.hub = Hub() }
  expect site.hub.confirm(7, drawn(1, 12)) fails NotHandedOver { meter: 7 }
  expect site.collect().outcome == :handed_over(drawn(1, 12))
}

test "a log that's confirmed during a collection isn't handed over by it" {
  var site = Site()
  site.fetch(drawn(1, 12))
  site.hub.collect(7)
  expect site.take_turn() is none
  _ = site.hub.confirm(7, drawn(1, 12))
  expect site.finish().outcome == :nothing_new and site.meter.log() is none
}

test "a log that the meter is given as soon as it lets one go comes in the same collection" {
  var site = Site()
  site.fetch(drawn(1, 12))
  _ = site.hub.confirm(7, drawn(1, 12))
  site.hub.collect(7)
  expect site.take_turn() is none and site.take_turn() is none
  site.meter.keep(drawn(2, 470))
  expect site.finish().outcome == :handed_over(drawn(2, 470))
}

test "any hub can collect and confirm a meter's log, and its own hub then finds nothing new" {
  var site = Site()
  site.negotiate()
  own_hub = replace(edit site.hub, Hub())
  site.fetch(month())
  site.confirm(month())

  site.hub = own_hub
  expect site.collect() == Ending { outcome: :nothing_new, turns: 1, soundings: 0 }
}

// Entries that are added between a log's handover and its receipt.

test "a log that grows after its receipt is lost is handed over again" {
  var site = Site()
  site.fetch(log_of(1, "ab"))
  _ = site.hub.confirm(7, log_of(1, "ab"))
  _ = site.meter.add_to_log("cd")
  expect site.collect().outcome == :handed_over(log_of(1, "abcd"))
  site.confirm(log_of(1, "abcd"))
}

test "a log that grows is only fetched again if it was confirmed, and its receipt was lost" {
  (is_confirmed, turns, bytes_sent) = each((false, 1, 5), (true, 4, 14_105))
  var site = Site()
  site.negotiate()
  site.fetch(month())
  if is_confirmed { _ = site.hub.confirm(7, month()) }
  _ = site.meter.add_to_log("entry")

  site.answers.clear()
  grown = log_of(1, concat([month().bytes, "entry"]))
  expect site.collect() == Ending { outcome: :handed_over(grown), turns, soundings: 0 }
  expect site.bytes_sent() == bytes_sent
}

test "adding nothing, or being refused, doesn't make a receipt stale" {
  var site = Site()
  site.fetch(log_of(1, "ab"))
  _ = site.meter.add_to_log("")
  expect site.meter.add_to_log("x".repeat(65_534)) fails :log_too_long
  site.confirm(log_of(1, "ab"))
}

test "a log that's confirmed daily never fills, though an entry always comes before the receipt" {
  var site = Site(), rng = random.new(1), stored = List<u8>()
  entries = List.filled_by(140 * 96, _ => rng.bytes(5))
  site.negotiate()
  site.meter.keep(log_of(1, ""))
  for day in 1..=140 {
    todays = entries[96 * (day - 1)..96 * day]
    for entry in todays[..95] { _ = site.meter.add_to_log(entry) }
    :handed_over(log) = site.collect().outcome else panic("nothing was lost")
    expect log.number == day and log.bytes.size == if day == 1 { 475 } else { 480 }
    stored.extend(log.bytes)

    _ = site.meter.add_to_log(todays[95])
    receipt = site.hub.confirm(7, log, site.line.slot)
    expect site.meter.receive(site.line.carry(receipt)) == :log_continued(u32(day + 1))
  }

  added = entries.flat_map(entry => entry)
  expect stored == added[..67_195]
  expect site.meter.log() == log_of(141, added[67_195..])
}

test "what was added before a receipt stays as the next log, which that receipt doesn't touch" {
  var site = Site()
  (first, rest) = each(
    (log_of(1, "ab"), log_of(2, "cd")),
    (log_of(4_294_967_295, "ab"), log_of(0, "ab")),
    (log_of(1, ""), log_of(2, "x")),
    (drawn(1, 65_534), log_of(2, "x")),
  )

  site.fetch(first)
  _ = site.meter.add_to_log(rest.bytes)
  receipt = site.line.carry(site.hub.confirm(7, first, site.line.slot))
  expect site.meter.receive(receipt) == :log_continued(rest.number)
  expect site.meter.receive(receipt) fails :stale_receipt
  expect site.meter.log() == rest

  expect site.meter.add_to_log("e") == 65_534 - rest.bytes.size
  expect site.collect().outcome == :handed_over(log_of(rest.number, concat([rest.bytes, "e"])))
  expect site.meter.receive(receipt) fails :stale_receipt
}

test "a receipt is stale once the meter has answered with more, or has restarted" {
  var site = Site()
  site.fetch(log_of(1, "ab"))
  kept = site.hub.confirm(7, log_of(1, "ab"))
  _ = site.meter.add_to_log("cd")
  expect site.collect().outcome == :handed_over(log_of(1, "abcd"))
  expect site.meter.receive(site.line.carry(kept)) fails :stale_receipt
  expect site.meter.log() == log_of(1, "abcd")
  site.confirm(log_of(1, "abcd"))

  site.restart_meter()
  site.meter.keep(log_of(1, "abxy"))
  expect site.meter.receive(site.line.carry(kept)) fails :stale_receipt
}

test "a repeated request makes a receipt stale if the meter answers it, even without sending that" {
  var site = Site()
  site.meter.keep(log_of(1, "ab"))
  site.hub.collect(7)
  :exchanged(first) = site.carry_turn() else panic("the collection has only begun")
  expect site.finish().outcome == :handed_over(log_of(1, "ab"))
  _ = site.meter.add_to_log("cd")

  event = site.meter.receive(site.line.carry(first.frame))
  receipt = site.line.carry(site.hub.confirm(7, log_of(1, "ab")))
  if each(true, false) {
    expect site.meter.answer(event) is not none
    expect site.meter.receive(receipt) fails :stale_receipt
    expect site.meter.log() == log_of(1, "abcd")
  } else {
    expect site.meter.receive(receipt) == :log_continued(2)
    expect site.meter.log() == log_of(2, "cd")
  }
}

test "a receipt for another log of the size that the meter answered with is stale" {
  var site = Site()
  site.fetch(log_of(1, "ab"))
  kept = site.hub.confirm(7, log_of(1, "ab"))
  site.restart_meter()
  site.fetch(log_of(1, "xy"))
  _ = site.meter.add_to_log("z")
  expect site.meter.receive(site.line.carry(kept)) fails :stale_receipt
  expect site.meter.log() == log_of(1, "xyz")
}

test "if a log grows just as its receipt is sent again, that collection hands over the rest" {
  var site = Site()
  site.fetch(log_of(1, "ab"))
  _ = site.hub.confirm(7, log_of(1, "ab"))
  site.hub.collect(7)
  expect site.take_turn() is none
  _ = site.meter.add_to_log("cd")
  expect site.finish().outcome == :handed_over(log_of(2, "cd"))
}

// The rest is one drawn test, which follows every byte that's added.

type Few = Int where 0 <= it <= 3

// A receipt is only delivered by a step of its own, so it may be late, repeated or lost.
type Step = add(Few) | turn(Bool) | collect | confirm | deliver(Few) | restart_hub

// `end` is where the log ends among all the bytes that were ever added.
type Receipt { frame: Transmission, log: MeterLog, end: Size }

// One meter's entries, and what has become of them.
type Ledger {
  site: Site,
  added: List<u8> = [],
  released: Size = 0,
  number: LogNumber,
  at_latest_answer: MeterLog? = none,
  is_collecting: Bool = false,

  // The last log that was handed over, with where it ends, and the number that each byte came
  // under.
  last_handed_over: (MeterLog, Size)? = none,
  numbers: List<LogNumber> = [],
  receipts: List<Receipt> = [],
}

fn Ledger.log(self) -> MeterLog { log_of(@number, @added[@released..]) }

// Notes that the meter has let a confirmed log go, and gives it the next if it has none left.
fn Ledger.release(edit self, receipt: Receipt) {
  @released = receipt.end
  @number = @number +% 1
  @at_latest_answer = none
  if @released == @added.size { @site.meter.keep(@log()) }
}

fn Ledger.is_good(self, receipt: Receipt) -> Bool {
  receipt.log == @log() or receipt.log == @at_latest_answer
}

// Each turn's frames arrive, or else the hub hears no answer.
fn Ledger.check_turn(edit self, is_heard: Bool) {
  if not @is_collecting { @site.hub.collect(7) }
  @is_collecting = true
  @site.losses = if is_heard { :nothing } else { :answers }
  match @site.carry_turn() {
    :exchanged(exchange) if exchange.frame.header.kind == :receipt => {
      last = @receipts.last() else panic("only a confirmed log has a receipt")
      @check_receipt(last, exchange)
    }
    :exchanged(exchange) => {
      expect exchange.refusal is none or exchange.refusal == :stale_offer
      if exchange.event is some(:piece_wanted(_)) { @at_latest_answer = @log() }
    }
    :ended(ending) => {
      @is_collecting = false
      if ending.outcome is :handed_over(log) { @note_handover(log) }
    }
  }
}

fn Ledger.note_handover(edit self, log: MeterLog) {
  // After a restart of the hub, this may be a log that the meter has let go since it answered.
  end = if log.number == @number {
    @released + log.bytes.size
  } else {
    @receipts.last_where(receipt => receipt.log == log)?.end else panic("no such log was held")
  }

  start = end - log.bytes.size
  expect log.bytes == @added[start..end] and start <= @numbers.size
  @numbers.grow_to(end, log.number)
  expect @numbers[start..end].all(number => number == log.number)
  @last_handed_over = (log, end)
}

fn Ledger.check_receipt(edit self, receipt: Receipt, exchange: Exchange) {
  if @is_good(receipt) {
    is_whole = receipt.log == @log()
    due: MeterEvent = if is_whole { :log_released(@number) } else { :log_continued(@number +% 1) }
    expect exchange.event == due
    @release(receipt)
  } else {
    expect exchange.refusal == :stale_receipt
  }
}

fn Ledger.take_step(edit self, step: Step) {
  match step {
    :add(size) => {
      entry = drawn_bytes([0, 1, 2, 40][size], seed: size)
      @added.extend(entry)
      _ = @site.meter.add_to_log(entry)
    }
    :turn(is_heard) => @check_turn(is_heard)
    :collect => {
      @check_turn(is_heard: true)
      while @is_collecting { @check_turn(is_heard: true) }
    }
    :confirm => if @last_handed_over is some((log, end)) {
      @receipts.push(Receipt { frame: @site.hub.confirm(7, log), log, end })
    }
    :deliver(age) => if not @receipts.is_empty() {
      receipt = @receipts[max(@receipts.size - 1 - age, 0)]
      exchange = @site.exchange(receipt.frame)
      @check_receipt(receipt, exchange)
    }
    :restart_hub => {
      @site.hub = Hub(first_turn: @site.hub.next_turn)
      @is_collecting = false
      @last_handed_over = none
    }
  }
}

test "a meter lets go of just what was confirmed, and no byte is handed over under two numbers" (
  steps: [Step; 60],
  first_number: LogNumber,
) {
  var ledger = Ledger { site: Site.noiseless(), number: first_number }
  ledger.site.meter.keep(ledger.log())
  for step in steps {
    ledger.take_step(step)
    expect ledger.site.meter.log() == ledger.log()
  }
}
