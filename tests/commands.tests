// A meter's limit on the size of a command.
import mainslink { Meter, Recording, Refusal }
import ./helpers/driver { Driver }
import ./helpers/site { Site, drawn_bytes }

test "a command that's over a meter's limit is refused from its header" {
  var site = Site.quiet()
  site.meter = Meter(7, room: 3, max_command: 16)
  expect site.meter.receive(site.line.carry(site.hub.send(7, drawn_bytes(16))))
    == :command(drawn_bytes(16))

  too_long = site.line.carry(site.hub.send(7, drawn_bytes(17)))
  expect site.meter.receive(too_long) fails :command_too_long
  expect site.meter.receive(Recording { symbols: too_long.symbols[..8] }) fails :command_too_long
  expect site.meter.receive(Driver {
    heard: too_long,
    symbols_left: 8,
  }) fails Refusal.command_too_long

  expect site.meter.receive(site.line.carry(site.hub.send(8, drawn_bytes(4095)))) fails :not_for_us
}

test "a meter that was given no limit takes the longest command" {
  var site = Site.quiet()
  longest = drawn_bytes(4095)
  expect site.meter.receive(site.line.carry(site.hub.send(7, longest))) == :command(longest)
}

test "a limit of 0 only stops commands that aren't empty" {
  var site = Site.quiet()
  site.meter = Meter(7, room: 3, max_command: 0)
  expect site.meter.receive(site.line.carry(site.hub.send(7, []))) == :command([])
  expect site.meter.receive(site.line.carry(site.hub.send(7, [1]))) fails :command_too_long

  expect site.meter.receive(site.line.carry(site.hub.ask_for_sounding(7))) == :sounding_wanted
  site.negotiate()
  expect site.meter.plan is not none and site.delivers(drawn_bytes(470))
}
