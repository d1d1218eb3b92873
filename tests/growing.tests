// A log that grows while it's being collected.
import mainslink { MeterLog }
import ./helpers/site { Site, drawn, log_of, month }

test "an addition between any two turns comes in that collection, or else in the next" {
  var site = Site()
  site.meter.keep(month())
  turns = (copy site).collect().turns
  turns_before = each(0..=turns)
  site.hub.collect(7)
  for _ in 0..turns_before { expect site.take_turn() is none }
  _ = site.meter.add_to_log("entry")

  // After the last turn, the hub already has all of the log as it was.
  if turns_before == turns {
    expect site.finish().outcome == :handed_over(month())
    site.hub.collect(7)
  }

  grown = log_of(1, concat([month().bytes, "entry"]))
  expect site.finish().outcome == :handed_over(grown)
  site.confirm(grown)
}

test "one collection hands over a log that grows before every turn" {
  var site = Site(), log = month()
  site.meter.keep(log)
  site.hub.collect(7)
  for _ in 0..200 {
    _ = site.meter.add_to_log("entry")
    if site.take_turn() is some(ending) {
      expect ending.outcome == :handed_over(log)
      return
    }

    log.bytes.extend("entry")
  }

  panic("the collection is still going")
}

// Collects while an entry comes at each interval, and starts again whenever a collection gives up.
fn Site.collect_growing(edit self, log: MeterLog, interval: Duration, limit: Duration) {
  var grown = log, at_last_answer = log, next_entry = interval
  @meter.keep(log)
  @hub.collect(7)
  while @line.elapsed < limit {
    while next_entry <= @line.elapsed {
      _ = @meter.add_to_log("entry")
      grown.bytes.extend("entry")
      next_entry += interval
    }

    ending = @take_turn() else {
      at_last_answer.bytes.extend(grown.bytes[at_last_answer.bytes.size..])
      continue
    }

    if ending.outcome is not :gave_up(_) {
      expect ending.outcome == :handed_over(at_last_answer) and at_last_answer != log
      return
    }

    @hub.collect(7)
  }

  panic("the log hasn't arrived in time")
}

test "at 2,700 m, a month with an entry a minute arrives within 5 minutes" {
  var site = Site(2700)
  site.collect_growing(month(), interval: 60s, limit: 5m)
}

test "at 2,800 m, 50,000 bytes with an entry every quarter of an hour arrive within 40 minutes" {
  set_time_limit(120s)
  var site = Site(2800)
  site.collect_growing(drawn(1, 50_000), interval: 15m, limit: 40m)
}

test "a request's check takes no time on the wire" {
  var site = Site()
  site.hub.collect(7)
  expect site.hub.take_turn(7) is :send(request) and (copy request).count() == 24
}
