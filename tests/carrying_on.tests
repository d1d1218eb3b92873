// The hub keeps the bytes that it has fetched, when a collection gives up or is started again.
import mainslink { Ending, Hub, MeterLog }
import ./helpers/site { Losses, Site, drawn, drawn_bytes, log_of, month }

test "the next collection carries on from where one gave up" {
  var site = Site()
  site.negotiate()
  site.meter.keep(drawn(1, 65_535))
  expect site.give_up_after(turns: 8, losing: each(Losses.everything, :answers)) == 32_600
  site.answers.clear()
  (ending, time) = site.collect_timed()
  expect ending.outcome == :handed_over(drawn(1, 65_535)) and ending.soundings == 0 and time < 5s
  expect site.bytes_sent() == 65_535 - 32_600
}

test "the collection after one that gave up fetches just the rest of a log that has grown" {
  var site = Site()
  site.negotiate()
  site.meter.keep(month())
  expect site.give_up_after(turns: 2) == 8150
  _ = site.meter.add_to_log("entry")
  expect site.collect().outcome == :handed_over(log_of(1, concat([month().bytes, "entry"])))
  expect site.bytes_sent() == 14_105
}

test "a new hub collects the log that the old one gave up on" {
  var site = Site()
  site.negotiate()
  site.meter.keep(drawn(1, 65_535))
  expect site.give_up_after(turns: 8, losing: each(Losses.everything, :answers)) == 32_600
  site.hub = Hub(margin: 3)
  expect site.collect().outcome == :handed_over(drawn(1, 65_535))
}

test "starting a collection again keeps the piece that the hub has just taken" {
  var site = Site()
  site.negotiate()
  site.meter.keep(month())
  site.hub.collect(7)
  for _ in 0..2 { expect site.take_turn() is none }
  site.losses = :everything
  expect (copy site).finish().outcome == :gave_up(8150)
  expect site.collect() == Ending { outcome: :gave_up(8150), turns: 40, soundings: 0 }
}

test "a collection that's started again hands nothing over until it hears from the meter" {
  var site = Site()
  site.meter.keep(drawn(1, 12))
  site.hub.collect(7)
  expect site.take_turn() is none
  expect site.give_up_after(turns: 0) == 12
  expect site.hub.confirm(7, drawn(1, 12)) fails _
  expect site.collect() == Ending { outcome: :handed_over(drawn(1, 12)), turns: 1, soundings: 0 }
}

test "a collection that's started again refuses the answer to the last one's turn" {
  var site = Site()
  site.meter.keep(month())
  site.hub.collect(7)
  :send(request) = site.hub.take_turn(7) else panic("the collection has only begun")
  answer = try site.meter.answer(site.meter.receive(request))
  site.hub.collect(7)
  expect site.hub.receive(answer) fails :stale_answer(7)
  _ = site.hub.take_turn(7)
  expect site.hub.receive(answer) fails :stale_answer(7)
}

type Step = turn | unheard_turn | add(u8) | start_again | give_up | negotiate | reading

// A collection of one log. `taken` counts the bytes in the answers that the hub has taken, and
// `heard_of` is the log as it stood at the last of those, if that was in this collection.
type Fetching { site: Site, taken: Size = 0, heard_of: MeterLog? = none }

fn Fetching.start(edit self) {
  @site.hub.collect(7, patience: 10)
  @heard_of = none
}

fn Fetching.check_turn(edit self, is_heard: Bool) {
  @site.losses = if is_heard { :nothing } else { :answers }
  match @site.carry_turn() {
    :exchanged(exchange) => {
      expect exchange.refusal is none or exchange.refusal == :stale_offer
      @taken += exchange.bytes_taken else return
      @heard_of = copy @site.meter.log()
    }
    :ended(ending) => {
      match ending.outcome {
        :handed_over(log) => expect log == @heard_of and log.bytes.size == @taken
        :gave_up(held) => expect held == @taken
        :nothing_new => panic("the meter has a log")
      }

      @start()
    }
  }
}

fn Fetching.take_step(edit self, step: Step) {
  match step {
    :turn => @check_turn(is_heard: true)
    :unheard_turn => @check_turn(is_heard: false)
    :add(size) => _ = @site.meter.add_to_log(drawn_bytes(size, seed: @taken))
    :start_again => @start()
    :give_up => for _ in 0..=10 { @check_turn(is_heard: false) }
    :negotiate => {
      // This goes over the line, so that its plan differs from one that a collection agrees.
      @site.is_noiseless = false
      @site.negotiate()
      @site.is_noiseless = true
    }
    :reading => _ = @site.hub.receive(@site.meter.send_in_fallback("1204.5 kWh"))
  }
}

test "whatever happens between turns, the hub fetches each byte of a growing log just once" (
  steps: [Step; 20],
  is_long: Bool,
) {
  var fetching = Fetching { site: Site.noiseless() }
  fetching.site.meter.keep(drawn(1, if is_long { 9000 } else { 40 }))
  fetching.start()
  for step in steps { fetching.take_step(step) }
  fetching.take_step(:give_up)
}
