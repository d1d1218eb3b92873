// The hub keeps the bytes that it has fetched.
import mainslink { Ending }
import ./site { Site, drawn, month }

test "starting a collection again keeps the piece that the hub has just taken" {
  var site = Site()
  site.negotiate()
  site.meter.keep(month())
  site.hub.collect(7)
  for _ in 0..2 { expect site.take_turn() is none }
  site.losses = :everything
  expect (copy site).finish().outcome == :gave_up(8150)
  expect site.collect() == Ending { outcome: :gave_up(8150), turns: 40, soundings: 0 }
}

test "a collection that's started again hands nothing over until it hears from the meter" {
  var site = Site()
  site.meter.keep(drawn(1, 12))
  site.hub.collect(7)
  expect site.take_turn() is none
  expect site.give_up_after(turns: 0) == 12
  expect site.hub.confirm(7, drawn(1, 12)) fails _
  expect site.collect() == Ending { outcome: :handed_over(drawn(1, 12)), turns: 1, soundings: 0 }
}

test "a collection that's started again refuses the answer to the last one's turn" {
  var site = Site()
  site.meter.keep(month())
  site.hub.collect(7)
  :send(request) = site.hub.take_turn(7) else panic("the collection has only begun")
  answer = try site.meter.answer(site.meter.receive(request))
  site.hub.collect(7)
  expect site.hub.receive(answer) fails :stale_answer(7)
  _ = site.hub.take_turn(7)
  expect site.hub.receive(answer) fails :stale_answer(7)
}
