// Logs that grow while they're being collected.
import mainslink { MeterLog }
import random
import ../src/piece { check_of }
import ./helpers/site { Site, drawn, log_of, month }

// Collects while an entry comes at each interval, and starts again whenever a collection gives up.
fn Site.collect_growing(edit self, log: MeterLog, interval: Duration, limit: Duration) {
  var grown = log, at_last_answer = log, next_entry = interval
  @meter.keep(log)
  @hub.collect(7)
  while @line.elapsed < limit {
    while next_entry <= @line.elapsed {
      _ = @meter.add_to_log("entry")
      grown.bytes.extend("entry")
      next_entry += interval
    }

    ending = @take_turn() else {
      at_last_answer.bytes.extend(grown.bytes[at_last_answer.bytes.size..])
      continue
    }

    if ending.outcome is not :gave_up(_) {
      expect ending.outcome == :handed_over(at_last_answer) and at_last_answer != log
      return
    }

    @hub.collect(7)
  }

  panic("the log hasn't arrived in time")
}

test "at 2,700 m, a month with an entry a minute arrives within 5 minutes" {
  var site = Site(2700)
  site.collect_growing(month(), interval: 60s, limit: 5m)
}

test "at 2,800 m, 50,000 bytes with an entry every quarter of an hour arrive within 40 minutes" {
  set_time_limit(120s)
  var site = Site(2800)
  site.collect_growing(drawn(1, 50_000), interval: 15m, limit: 40m)
}

test "the collection after one that gave up fetches just the rest of a log that has grown" {
  var site = Site()
  site.negotiate()
  site.meter.keep(month())
  expect site.give_up_after(turns: 2) == 8150
  _ = site.meter.add_to_log("entry")
  expect site.collect().outcome == :handed_over(log_of(1, concat([month().bytes, "entry"])))
  expect site.bytes_sent() == 14_105
}

test "a restarted meter's longer log isn't taken for the old one, grown" {
  var site = Site()
  site.negotiate()
  site.meter.keep(month())
  expect site.give_up_after(turns: 2) == 8150
  site.restart_meter()
  site.fetch(drawn(1, 14_105, seed: 2))
  expect site.bytes_sent() == 8150 + 14_105
}

// Returns other bytes of the same size, which a request's check can't tell from these.
fn look_alike(start: [u8]) -> List<u8> {
  var rng = random.new(2)
  loop {
    other = rng.bytes(start.size)
    if check_of(other) == check_of(start) { return other }
  }
}

test "a restarted meter's log isn't mixed with the old one, even if its start passes the check" {
  var site = Site()
  first = drawn(1, 100)
  site.meter.keep(first)
  expect site.give_up_after(turns: 1) == 32
  site.restart_meter()
  site.fetch(log_of(1, look_alike(first.bytes[..32]) + first.bytes))
}

test "a request's check takes no time on the wire" {
  var site = Site()
  site.hub.collect(7)
  expect site.hub.take_turn(7) is :send(request) and (copy request).count() == 24
}
