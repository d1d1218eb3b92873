// A meter restarts and reuses a log's number, and the hub mustn't take one log for the other.
import mainslink { Meter, MeterLog }
import random
import ../src/piece { check_of }
import ./helpers/seals { Layout, Seal, sealed }
import ./helpers/site { Losses, Site, drawn, log_of, month }

test "a restarted meter's new log isn't mixed with its old one of the same number and size" {
  var site = Site()
  site.negotiate()
  site.meter.keep(drawn(1, 65_535))
  expect site.give_up_after(turns: 8, losing: each(Losses.everything, :answers)) == 32_600
  site.restart_meter()
  site.fetch(drawn(1, each(65_535, 470, 0), seed: 2))
}

test "a restarted meter's longer log isn't taken for the old one, grown" {
  var site = Site()
  site.negotiate()
  site.meter.keep(month())
  expect site.give_up_after(turns: 2) == 8150
  site.restart_meter()
  site.fetch(drawn(1, 14_105, seed: 2))
  expect site.bytes_sent() == 8150 + 14_105
}

test "a restarted meter's shorter log is handed over as it is, though it begins like the old one" {
  var site = Site()
  site.negotiate()
  site.meter.keep(month())
  expect site.give_up_after(turns: 2) == 8150
  site.restart_meter()
  site.fetch(log_of(1, month().bytes[..10_000]))
}

// Returns other bytes of the same size, which a request's check can't tell from these.
fn look_alike(start: [u8]) -> List<u8> {
  var rng = random.new(2)
  loop {
    other = rng.bytes(start.size)
    if check_of(other) == check_of(start) { return other }
  }
}

test "a restarted meter's log isn't mixed with the old one, even if its start passes the check" {
  var site = Site()
  first = drawn(1, 100)
  site.meter.keep(first)
  expect site.give_up_after(turns: 1) == 32
  site.restart_meter()
  site.fetch(log_of(1, look_alike(first.bytes[..32]) + first.bytes))
}

// Logs whose entries end in their own checksums.

test "a sealed log isn't taken for the confirmed one of the same number and size" {
  var site = Site()
  seal = each(Seal.all)
  first = log_of(1, sealed("2027-01-07 1204.5 kWh", seal))
  site.fetch(first)
  site.confirm(first)

  site.restart_meter()
  second = log_of(1, sealed("2027-01-08 1211.9 kWh", seal))
  site.fetch(second)
  expect site.meter.log() == second
  site.confirm(second)
}

fn build_log(edit meter: Meter, date: Str, seal: Seal) -> MeterLog {
  entries = List.filled_by(400, at => sealed("{date} {at.zero_pad(6)}", seal))
  meter.keep(log_of(1, ""))
  for entry in entries { _ = meter.add_to_log(entry) }
  log_of(1, entries.flat_map(entry => entry))
}

test "two logs of sealed entries aren't mixed" {
  var site = Site()
  seal = each(Seal.all)
  site.negotiate()
  _ = build_log(edit site.meter, "2027-01-07", seal)
  expect site.give_up_after(turns: 1) == 4075

  site.restart_meter()
  second = build_log(edit site.meter, "2027-01-08", seal)
  expect site.collect().outcome == :handed_over(second)
}

test "a restarted meter's log is handed over as it is, however it and the last are sealed" (
  layout: Layout,
  seed: Int,
  is_first_confirmed: Bool,
) {
  var site = Site(), rng = random.new(seed)
  (first, second) = (log_of(1, layout.drawn(edit rng)), log_of(1, layout.drawn(edit rng)))
  site.fetch(first)
  if is_first_confirmed { site.confirm(first) }

  // Two logs that are alike in number and contents can't be told apart.
  if second == first { return }
  site.restart_meter()
  site.fetch(second)
}
