// A collection's turns, how it ends, and how long it takes.
import mainslink { Ending, Hub, Meter, MeterLog, Mill, NoCollection }
import random
import ./helpers/site { Site, drawn, month }

test "a log comes whole, whatever its size" {
  var site = Site()
  log = drawn(1, each(0, 1, 31, 32, 33, 32 + 4075, 32 + 4076))
  site.meter.keep(log)
  expect site.collect().outcome == :handed_over(log)
}

test "a meter with no log has nothing new" {
  var site = Site()
  expect site.collect() == Ending { outcome: :nothing_new, turns: 1, soundings: 0 }
}

test "with every frame lost, a collection gives up after 40 turns, or as many as the caller chose" {
  var site = Site()
  site.meter.keep(month())
  site.losses = :everything
  expect site.collect() == Ending { outcome: :gave_up(0), turns: 40, soundings: 0 }

  patience = each(10, 1000)
  site.hub.collect(7, patience)
  expect site.finish() == Ending { outcome: :gave_up(0), turns: patience, soundings: 0 }
}

test "there are no turns before a collection, after its end, or once its meter is forgotten" {
  var site = Site()
  expect site.hub.take_turn(7) fails NoCollection { meter: 7 }
  _ = site.collect()
  expect site.hub.take_turn(7) fails NoCollection { meter: 7 }

  site.meter.keep(month())
  site.hub.collect(7)
  expect site.take_turn() is none and site.take_turn() is none
  site.hub.forget(7)
  expect site.hub.take_turn(7) fails NoCollection { meter: 7 }

  site.losses = :everything
  expect site.collect().outcome == :gave_up(0)
}

test "the hub takes one answer to its latest turn, and refuses any other" {
  var site = Site()
  site.meter.keep(month())
  site.hub.collect(7)
  :send(request) = site.hub.take_turn(7) else panic("the collection has only begun")
  answer = try site.meter.answer(site.meter.receive(request))
  expect site.hub.receive(answer) == :answered(7)
  expect site.hub.receive(answer) fails :stale_answer(7)

  _ = site.hub.take_turn(7)
  expect site.hub.receive(answer) fails :stale_answer(7)
  expect site.finish().outcome == :handed_over(month())
}

test "an answer from before the hub forgot the meter, or restarted with its next turn, is refused" {
  var site = Site()
  site.hub = Hub(first_turn: each(u32(0), 4_294_967_295))
  site.meter.keep(drawn(1, 12))
  _ = site.collect()
  if each(true, false) {
    site.hub.forget(7)
  } else {
    site.hub = Hub(first_turn: site.hub.next_turn)
  }

  site.meter = Meter(7, room: 3)
  site.substitutes = site.answers
  expect site.collect().outcome == :nothing_new
}

test "a collection ends even if the meter keeps restarting with new logs" {
  var site = Site()
  site.hub.collect(7)
  for restarts in 0..100 {
    site.restart_meter()
    site.meter.keep(drawn(1, 14_100, seed: restarts))
    for _ in 0..2 {
      ending = site.take_turn() else continue
      expect ending.outcome is :gave_up(_) and restarts >= 40
      return
    }
  }

  panic("the collection is still going")
}

test "a new meter's month takes one sounding, and its next log takes none" {
  var site = Site()
  site.meter.keep(month())
  (first, first_time) = site.collect_timed()
  expect first.outcome == :handed_over(month()) and first.soundings == 1 and first_time < 3s
  expect site.meter.next_sounding == 1

  site.confirm(month())
  expect site.collect().outcome == :nothing_new

  site.meter.keep(drawn(2, 470))
  (second, second_time) = site.collect_timed()
  expect second.outcome == :handed_over(drawn(2, 470)) and second.soundings == 0
  expect second_time < 300ms
}

test "after a meter's power cut, short logs don't win its maps back, but a sounding does" {
  var site = Site()
  site.negotiate()
  site.restart_meter()
  for number in 1..=3 {
    log = drawn(u32(number), 470)
    site.meter.keep(log)
    (ending, time) = site.collect_timed()
    expect ending == Ending { outcome: :handed_over(log), turns: 7, soundings: 0 } and time > 1s
    site.confirm(log)
    expect site.meter.plan is none
  }

  site.negotiate()
  site.meter.keep(drawn(4, 470))
  (ending, time) = site.collect_timed()
  expect ending.outcome == :handed_over(drawn(4, 470)) and ending.turns == 1 and time < 100ms
}

test "when a mill starts, the collection negotiates again" {
  var site = Site()
  site.negotiate()
  site.meter.keep(month())
  site.line.switch_on(:mill(Mill { khz: 63, decibels: 20 }))
  (ending, time) = site.collect_timed()
  expect ending.outcome == :handed_over(month()) and ending.soundings >= 1 and time < 5s
  expect site.has_one_plan()
}

test "if every frame by maps is lost, the month comes in the fallback mode" {
  var site = Site()
  site.negotiate()
  site.meter.keep(month())
  site.losses = :by_maps
  began = site.line.elapsed
  site.hub.collect(7, patience: each(10, 40))
  expect site.finish().outcome == :handed_over(month()) and site.line.elapsed - began < 40s
}

test "the month arrives within three collections at 2,500 m, or with one frame in five lost" {
  (is_far, seed) = (each(true, false), each(1..=20))
  var site = Site(if is_far { 2500 } else { 600 }, seed)
  if not is_far { site.losses = :one_in_five(random.new(seed)) }
  site.meter.keep(month())
  for _ in 0..3 {
    outcome = site.collect().outcome
    if outcome is :gave_up(_) { continue }
    expect outcome == :handed_over(month())
    return
  }

  panic("all three gave up")
}

test "by a slow plan, no turn takes much longer than a sounding" {
  var site = Site(2500)
  site.negotiate()
  expect site.has_one_plan()
  site.meter.keep(month())
  site.hub.collect(7)
  for _ in 0..3 {
    began = site.line.elapsed
    expect site.take_turn() is none and 640ms < site.line.elapsed - began < 750ms
  }
}

test "two meters' collections take turns, with a reading after each" {
  var site = Site(), resting = Meter(8, room: 1, max_command: 0), logs = Map<u16, MeterLog>()
  site.meter.keep(month())
  resting.keep(drawn(1, 14_100, seed: 2))
  site.hub.collect(7)
  site.hub.collect(8)
  while logs.size < 2 {
    if not logs.has(site.meter.address) and site.take_turn() is some(ending) {
      :handed_over(log) = ending.outcome else panic("nothing was lost")
      logs[site.meter.address] = log
    }

    seven = if resting.address == 7 { resting } else { site.meter }
    heard = site.line.carry(seven.send("1204.5 kWh", site.line.slot))
    expect site.hub.receive(heard) is :reading(reading)
      and reading.meter == 7
      and reading.bytes == "1204.5 kWh".bytes
    swap(edit site.meter, edit resting)
  }

  expect logs.get(7) == month() and logs.get(8) == drawn(1, 14_100, seed: 2)
}

test "commands and negotiations work between turns, and aren't counted as the collection's" {
  var site = Site()
  site.negotiate()
  site.meter.keep(month())
  site.hub.collect(7)
  for _ in 0..4 {
    expect site.take_turn() is none
    expect site.meter.receive(site.line.carry(site.hub.send(7, "read"))) == :command("read".bytes)
    site.negotiate()
  }

  expect site.finish() == Ending { outcome: :handed_over(month()), turns: 4, soundings: 0 }
}

test "a meter that doesn't have the hub's plan is offered it, with no new sounding" {
  var site = Site()
  expect site.hub.receive(site.line.carry(site.meter.sound())) == :sounded(7)
  site.fetch(month())
  expect site.meter.next_sounding == 1 and site.has_one_plan()
}

test "frames that are lost at random don't cost a sounding while the maps work" {
  var site = Site()
  site.negotiate()
  site.losses = :one_in_five(random.new(each(1..=20)))
  site.fetch(month())
  expect site.meter.next_sounding == 1
}
