# mainslink
This package lets a village's electricity cooperative read its meters over the wires that already
carry its power. Each *meter* adds its entries to a *log*. The cooperative's *hub* collects that log,
and once you have stored it, tells the meter to let it go.

The wire is noisy. Mills add noise at particular frequencies, and dimmers at particular moments of the
mains cycle. So the package measures the noise, and sends most of its bits where the line is quiet.

It does no input or output. It makes and reads *frames*, which are the messages on the wire, and your
code carries them, either over the simulated `Line` or through a modem's driver.

## How it works
- A *carrier* is one of the 64 frequencies that the link sends on, from 31 to 94 kHz.
- A *slot* is one of the 16 equal parts of a mains cycle, and lasts 1.25 ms.
- A *symbol* is what's sent in one slot. It has a *point* for each carrier, whose position holds from
  0 to 10 bits. The more bits a point holds, the less noise it takes to spoil it.
- A *sounding* is a meter's frame of known symbols, and takes 0.66 s. The hub measures from it the
  *quality* of each carrier in each slot, which is how far the signal stands above the noise.
- A *map* says how many bits each carrier holds. The hub draws one for each slot, after taking its
  safety *margin* off each quality. That's 3 dB unless you choose another.
- A *plan* is a meter's set of maps. A meter has *room* for 1 to 16 of them, so the hub merges similar
  ones until they fit, and sends the plan in an *offer*.
- The *fallback mode* is slow, and needs no plan. The hub always uses it, and so does a meter that has
  no plan.

`stet run demo/main.stet` follows a meter through a new mill, a power cut and two months' logs, and
draws its maps:

      slot map  31 kHz                                                    94 kHz
         2   0  9899888752...2468888888888888888888788887877777777642.2466667666
         3   1  ..........................11.1.1.11.11111111111211111.1221122222
         4   2  2233333332..12344443344444444444444444444444444445442.2344445454

After the power cut, the line carries 6.4 kbit/s in the fallback mode, 30 with one map, 231 with
three and 247 with sixteen. A map takes 32 bytes, and a plan 16 more.

## Adding entries, collecting them and confirming them
Add the package to your project with `stet add DIR village/mainslink`, where DIR is this folder. Then
put this in src/main.stet, and run `stet run src/main.stet`. It plays both ends.

```stet
import village/mainslink {
  Hub, HubEvent, Line, LogNumber, Meter, MeterLog, Outcome, SoundingNumber, Transmission,
  TurnNumber,
}

// These have to outlast a power cut, so a real hub and meter would write them to disk or flash.
data HubDisk { next_turn: TurnNumber = 0, logs: Map<LogNumber, Text> = Map() }
data MeterFlash { next_sounding: SoundingNumber = 0, log_number: LogNumber = 0 }

type Village { hub: Hub, disk: HubDisk, meter: Meter, flash: MeterFlash, line: Line }

// Starts both ends from what they have saved.
fn Village.new(take disk: HubDisk, flash: MeterFlash) -> Village {
  hub = Hub(first_turn: disk.next_turn)
  meter = Meter(address: 7, room: 3, first_sounding: flash.next_sounding)
  var village = Village { hub, disk, meter, flash, line: Line(metres: 600, seed: 1) }
  village.start_log(flash.log_number +% 1)
  village
}

fn Village.start_log(edit self, number: LogNumber) {
  @meter.keep(MeterLog { number, bytes: [] })
  @flash.log_number = number
}

// Carries one of the hub's frames, and any answer. A collection makes up for one that's refused.
fn Village.carry(edit self, take frame: Transmission) -> HubEvent? {
  event = @meter.receive(@line.carry(frame)) catch _ { return none }
  if event is :log_released(number) { @start_log(number +% 1) }
  if event is :log_continued(number) { @flash.log_number = number }

  answer = try @meter.answer(event, @line.slot)
  @flash.next_sounding = @meter.next_sounding
  @hub.receive(@line.carry(answer)) catch _ { return none }
}

// Measures the line, and gives the meter new maps. Do this now and then.
fn Village.sound(edit self) {
  if @carry(@hub.ask_for_sounding(7, @line.slot)) is some(:sounded(_)) {
    _ = @carry(@hub.offer(7, @line.slot))
  }
}

fn Village.collect(edit self) -> Outcome {
  @hub.collect(7)
  loop {
    turn = @hub.take_turn(7, @line.slot)
    @disk.next_turn = @hub.next_turn
    match turn {
      :send(frame) => _ = @carry(frame)
      :ended(ending) => return ending.outcome
    }
  }
}

fn Village.store(edit self, outcome: Outcome) {
  match outcome {
    :handed_over(log) => {
      // This replaces any shorter copy. It comes first, since the receipt lets the meter drop it.
      @disk.logs[log.number] = log.bytes.utf8_lossy()
      _ = @carry(@hub.confirm(7, log, @line.slot))
    }
    :nothing_new => Console.print("The meter has no log")
    :gave_up(held) => Console.print("The next collection will carry on from byte {held}")
  }
}

fn main() {
  var village = Village(HubDisk {}, MeterFlash {})
  village.sound()
  _ = village.meter.add_to_log("00:15 1204.5 kWh;")
  _ = village.meter.add_to_log("00:30 1204.9 kWh;")
  first = village.collect()

  // This entry comes before the receipt, so it stays on the meter as log 2.
  _ = village.meter.add_to_log("00:45 1205.2 kWh;")
  village.store(first)

  second = village.collect()
  village.store(second)
  for number, entries in village.disk.logs { Console.print("Log {number}: {entries}") }
  Console.print("The meter is on log {village.flash.log_number}")
}
```

It prints this:

```text
Log 1: 00:15 1204.5 kWh;00:30 1204.9 kWh;
Log 2: 00:45 1205.2 kWh;
The meter is on log 3
```

**Adding.** A meter holds one log, of up to 65,535 bytes. `meter.keep` gives it one, which may be empty
or already whole, and refuses a longer log or a second one. `meter.add_to_log` puts an entry at the
end, sends nothing, and returns the room that's left. It refuses the whole entry as `:log_too_long` if
that doesn't fit, and as `:no_log` if the meter has none. You can add at any time, and it costs the hub
none of the bytes that it has fetched.

**Collecting.** A collection is a series of *turns*, in each of which the hub sends one frame and the
meter may answer. The package splits the log into *pieces*, asks again for what's lost, asks for a
sounding if it needs one, and turns to the fallback mode if it has to. If no answer comes, take the
next turn, and one that comes after that is refused as `:stale_answer`. Between turns you can serve
other meters, or send any other frame.

A collection hands over the log as it stood at the meter's last answer. It gives up after 40 turns in
a row that bring no more of it, or as many as you choose from 10 to 1,000, as in
`hub.collect(7, patience: 10)`. The next one carries on from there, even if the log has grown. Its
`Ending` also counts its `turns` and `soundings`.

**Confirming.** `hub.confirm` makes a *receipt* for the last log that was handed over from that meter,
and refuses any other log. If the receipt is lost, the next collection sends it again, unless the log
has grown. So a receipt can come during a collection too, and the meter's code has to look at every
event.

| The receipt is for | What the meter does | What you do |
|-|-|-|
| Its whole log | It lets the log go, and reports `:log_released(number)`. | Give it the next log, as `number +% 1`. |
| Its log as that stood at its latest answer | It lets just those bytes go, keeps the rest as a log with the next number, and reports that as `:log_continued(number)`. | Save the number, and go on adding. |
| Anything else | It refuses it as `:stale_receipt`. | Nothing is needed. |

Since a meter moves on by itself, count on from its numbers, and don't use a date or a count of your
own. After 4,294,967,295 comes 0.

**Storing.** You may be given a log that you have already stored. Each collection hands a log over
until you confirm it. If the receipt is then lost, a hub that has restarted or forgotten the meter
hands it over again. And if the log grows and the meter answers again before a receipt comes, all of it
comes again under the same number. So don't skip a log because you've seen its number, but let the
longer copy replace the shorter.

## What to save across a power cut
| Who | What to save, and when | How to start again | What goes wrong without it |
|-|-|-|-|
| The hub | Save each log that's handed over, before you confirm it. | Nothing is needed. | The receipt makes the meter drop the only copy. |
| The hub | Save `hub.next_turn` after each `hub.take_turn`, before its frame is sent. | Make it with `Hub(first_turn: saved)`. | A delayed answer can bring back an earlier log, or make a collection find nothing new when there is a log. |
| A meter | Save `meter.next_sounding` after each `meter.sound` or `meter.answer`, before its frame is sent. | Make it with `Meter(7, room: 3, first_sounding: saved)`. | The meter can take an old offer, with more bits than the line now bears. |
| A meter | Save its log's number at each `meter.keep` and `:log_continued`, before it next answers. | Give it a new log, as `saved +% 1`. | A log with the number and contents of an earlier one may be let go before it's handed over. |

Turns and soundings are numbered from 0 by default. A turn's number has 32 bits and a sounding's 16,
and then they start again at 0. Any later turn number will do, so the hub can save well ahead, and
seldom. Neither end saves its plan.

A meter's log is in memory, so a power cut loses it unless you keep a copy. If you do, trim the copy on
`:log_continued` to what `meter.log()` has, and save it with the number. Give that back to the
restarted meter under the saved number, in place of a new log.

## Single readings and commands
A meter can also send a *reading*, and the hub a *command*, each of which is one frame of up to 4,095
of your own bytes. No code corrects errors, so one wrong point loses a frame that goes by maps, and
nothing is sent again unless you do it.

```stet
import village/mainslink { Dimmer, Hub, Line, Meter, Mill }

fn main() {
  var line = Line(metres: 600, seed: 1)
  line.switch_on(:mill(Mill { khz: 42, decibels: 35 }))
  line.switch_on(:dimmer(Dimmer { slot: 3, decibels: 32 }))

  // The meter sounds the line, and the hub offers it at most three maps.
  var hub = Hub(margin: 3), meter = Meter(address: 7, room: 3)
  sounding = meter.sound()  // A real meter saves `meter.next_sounding` here.
  _ = hub.receive(line.carry(sounding))
  _ = meter.receive(line.carry(hub.offer(7)))

  event = hub.receive(line.carry(meter.send("1204.5 kWh"))) catch refusal {
    Console.print("Refused: {refusal}")
    return
  }

  if event is :reading(reading) {
    Console.print("Meter {reading.meter}: {reading.bytes.utf8_lossy()}")
  }
}
```

It prints this:

```text
Meter 7: 1204.5 kWh
```

Outside a collection, you decide who speaks when, and what to do next:

| When | Do this |
|-|-|
| The hub gets `:sounded(meter)` | Send `hub.offer(meter)`. |
| The hub refuses a frame as `:unknown_map(meter)` | Send `hub.offer(meter)`, and ask for the reading again. |
| Readings come in the fallback mode unasked | Send `hub.offer(meter)` if `hub.link(meter)` has a plan, or else ask for a sounding now and then. |
| The hub keeps refusing frames as `:damaged(meter)` or `:cut_short(meter)` | Send `hub.ask_for_sounding(meter)`. |
| A meter gets `:sounding_wanted`, or refuses an offer as `:stale_offer` or `:too_many_maps` | Send `meter.sound()`. |
| Either end refuses a frame as `:not_for_us` | Do nothing, since it overheard someone else. |

A meter drops its plan when it sounds the line. It then only takes maps that answer the latest sounding
that it has made, whether or not that was sent or heard, and refuses any others as `:stale_offer`. So a
lost sounding or a meter's restart costs a new sounding. An offer with no maps means "use the fallback
mode", and is never stale.

Send each sounding only once, and to try again, call `meter.sound` again. If one is still waiting to be
sent, send the new one in its place. If one has just gone, give its answer time to arrive first, or
each answer can come one sounding late, and the meter keeps sounding. Don't keep a sounding or an offer
for so long that its number comes round again.

`meter.send_in_fallback` sends a reading that doesn't depend on any map, and `hub.send` sends a
command. A meter sets aside memory for the whole of a command, so give a small one a limit, as in
`Meter(7, room: 1, max_command: 16)`. That's from 0 to 4,095 bytes, and 4,095 by default. The meter
refuses a longer command as `:command_too_long`. The limit applies to no other frame, and the hub isn't
told of it.

## Using a real modem
Sending returns an iterator of symbols, which your driver has to put on the wire from the slot `start`.
`receive` takes any iterator of one frame's symbols. The modem's chip does the FFT, finds the start of
a frame and the mains' zero crossing, and corrects each carrier's gain and phase.

## Limits
- **Any hub on the wire can collect and confirm a meter's log,** and its own hub then finds nothing
  new. An installer's test hub would do it. Frames aren't signed, so anyone on the wire could also
  forge a reading or a map.
- **You should ask for a sounding now and then.** A sounding only sees the noise of its own moment, and
  a collection asks for none while the maps work, so a plan from a noisy moment stays slow. And after a
  meter's power cut, short daily logs never win its maps back, since each collection ends before it
  asks. A log of 470 bytes then takes over a second, and after a sounding, under 100 ms.
- **Noise can stop the fallback mode too.** Each bit goes on eight fixed carriers and slots. If mills
  and dimmers together drown all eight, frames are lost, even where maps would get through. The list
  of what it survives, under "What's only tested", holds only on short lines. With 40 dB dimmers that
  spare one slot in eight, 100 readings all arrive at 1,000 m, and are all refused at 2,000 m.
- **A lost receipt can cost a whole log's fetching.** The hub keeps up to 64 KB of each meter's log,
  and drops that when you confirm it. So if the receipt is lost and the log then grows, all of it is
  fetched again. Five more bytes on a log of 14,100 then take four turns, and not one.
- **A meter needs more memory than its room.** Room counts only the stored plan. While a meter reads an
  offer, it holds its old plan, the offer's bytes and the new plan. A command can take as much as the
  meter's limit. A meter has its log in one copy, but a piece's frame takes up to 4 KB more, and twice
  that as it's being made. An addition asks for just the memory that its bytes need, and a receipt
  gives back what it frees, but either may have to move the log, which takes a second copy for that
  moment.

## What's proved
The compiler proves what's in this section, within the bounds that "Where the proofs stop" gives. That
a log really arrives over a noisy line, and how soon, is only tested.

Each frame has a *header*, which says whose it is and how it's sent, and a *body*, which is its
*payload* and a checksum. A frame is *legible* if each symbol that holds its bits arrives, and noise
has moved no point by half the distance to its neighbor on either axis. Carriers that a map leaves
empty can take any noise, but the fallback mode uses every carrier, and every header is in that mode.
So beside a loud mill, hardly any frame is legible. That frames still get through there is only tested.

### From a sounding to the wire
- When the hub takes a sounding, it stores the room and the sounding number that the meter stated, and
  a quality for each carrier in each slot. Each quality comes from that sounding's errors on that
  carrier, in that slot. What it has measured for other meters doesn't change.
- In every plan that a hub holds, no carrier in any slot has more bits than that quality allows after
  the hub's margin, however the maps were merged.
- A merged map has, on each carrier, the smaller of its two originals' bits.
- A hub's plan fits the stated room, and so does the plan that a meter stores.
- If an offer is legible, the meter takes exactly the plan that the hub put in it, whatever it held
  before. It can only refuse if the offer is stale, or the hub planned for a meter with more room.
- Any maps that a meter holds came in an offer with the number of its latest sounding, however frames
  were delayed, repeated or lost.
- Whatever went before, one new sounding from `meter.sound` and the offer that answers it, both whole
  and legible, leave both ends with the same plan, or both with none.
- `meter.send` gives each carrier of each symbol of a reading's body just the bits that the meter's
  plan has for that slot.

### What gets through
- A legible reading arrives as it was sent, if it's by the hub's plan or in the fallback mode. So
  taking the hub's current offer mends the link, and the fallback mode works whatever was lost or
  forgotten.
- A meter gets every legible request that the hub makes of it, and every legible command that's within
  its limit.
- The hub takes every legible sounding that isn't cut short, whatever its number.
- Everything that the hub sends is in the fallback mode.
- Every frame ends, within 28 symbols more than its payload has bytes. A sounding has 512 more.

### Whatever the signal
- If a header names a plan, and the hub has none of that name for that meter, `hub.receive` refuses
  the frame before its body is read.
- The checksum of every reading by maps is checked together with that of the hub's own plan.
- `meter.receive` accepts only the hub's kinds of frame, for its own address and in the fallback
  mode. If it reports a change of maps, the meter has exactly the plan in the offer that it read,
  and any maps came with the number of its latest sounding.
- If a header announces a command for a meter that's over its limit, the meter refuses it as
  `:command_too_long`. It reads no more symbols, and doesn't call the function that sets memory aside
  for a body. It does the same, as `:malformed`, if a request or a receipt announces more than the
  hub ever puts in one.
- A frame that's refused changes nothing at either end.
- Neither end panics or reads forever, unless your own iterator panics or hangs.

### Logs
- Each piece that a meter sends is from the log that it has then, with that log's number, size and
  checksum.
- Each turn makes the hub wait for an answer with that turn's number, and it only takes an answer that
  it's waiting for. That no other call makes it wait for an earlier number is only proved of
  `hub.collect`, which leaves it waiting for none, and keeps all the bytes that it has.
- A log that's handed over has the number, size and checksum that were in the last answer, which is
  checked each time. If all the pieces marked with those came from one log, and any bytes that the hub
  carried over from a shorter log were that log's start, it's that log, byte for byte, whatever other
  pieces came and in whatever order.
- Each request asks for what follows the hub's bytes, and a meter whose log begins with those sends the
  piece that comes next. When the hub takes such a piece, of the same log or a longer one with its
  number, it keeps that and all that it had, unless the log is the confirmed one.
- A meter only lets go of bytes when it reads a receipt with the number, size and checksum of its whole
  log, or of the log as it stood at its latest answer. It then lets go of just those bytes, keeps any
  others under the next number, and says which it did. It takes every such receipt that's legible.
- The hub only makes a receipt for a log that its caller has confirmed, and only the last log that was
  handed over can be confirmed.
- The hub doesn't hand over a meter's last confirmed log, until it restarts or forgets the meter.
- Every collection ends, whatever the hub hears.
- An addition is refused as `:no_log` if the meter has no log, and as `:log_too_long` if the log would
  pass 65,535 bytes. Otherwise all its bytes go at the end, and it returns the room that's left.
- An addition that's refused or empty changes nothing, and no addition changes anything but the log.
- Adding never changes a log's number, or the bytes that were already in it.
- All that's said above of pieces and receipts holds for a log that was added to.

### Where the proofs stop
- **A log is known by its number, size and checksum, and a turn by its number.** So reusing a log's
  number for the same contents can lose a log, and reusing a turn's can bring back an earlier one.
  "What to save across a power cut" says how to avoid both. That different contents have different
  checksums is only very likely: about one pair in 2^64 would share one by chance, whatever checksums
  the logs or their entries end in.
- **An offer is matched to a sounding by its number alone.** If two soundings share one, as when one
  is sent twice, a stale offer can still overload a carrier.
- **The hub takes an old sounding as new.** It then refuses the meter's readings by any other plan,
  and the meter refuses its maps as stale, until there's a new sounding.
- **A header has only a 12-bit name for its plan,** which one other plan in 4,095 shares. A reading
  by such a plan is refused as `:damaged` or `:cut_short`, and not as `:unknown_map`.
- **Damage is checked for at run time,** by a CRC-16 on each header and 32 bits of an XXH64 on each
  frame. About one garbled body in four billion would pass, however small the damage, and whatever
  checksums your own bytes carry. A log's XXH64 is also checked each time that it's handed over.
- **Slots are counted from a frame's `start`.** It's up to your driver to send it then.
- The claims about receiving are proved for a `Recording`, and for a driver in proved.stet that may
  give any symbol, end or fail at any point.

## What's only tested
These are tried on the simulated line or on drawn inputs, and aren't proved:
- That a collection gets the log, and how soon: its choice of maps, soundings and sizes of piece, that
  it carries on from one that gave up, and that it sends a lost receipt again.
- That a log built up by additions takes the same turns, soundings and time as one given whole.
- That logs are told apart, and misplaced symbols noticed, when entries end in their own checksums.
- When a collection gives up, and the counts in its ending.
- That no byte is handed over under two numbers.
- Both ends of a collection together, while frames are lost, damaged, delayed and repeated, logs
  grow, and stations restart. The proofs are about each end's own calls.
- Turning errors into decibels, the table of how much quality each number of bits needs, and that a
  good line gets a fast plan.
- That a sounding from `meter.answer` drops the plan and has the next number, as one from `meter.sound`
  does.
- That a meter sends a sounding's known symbols in the slots where the hub expects them.
- That the most similar maps are merged first. The choice is greedy, so it may not be the best.
- That on a short and otherwise quiet line, the fallback mode survives any one of these: dimmers that
  spare one slot in eight, mills that spare eight carriers in a row, or anything at all in three of
  the eight symbols that it sends as a block. It also survives jamming on 24 neighboring carriers.
- The details of the wire format that both ends share: the header's layout, the constellations, the
  scrambling pattern, the plans' names, and that a plan's checksum covers all of it.
- That a sounding's number doesn't make an offer any longer on the wire.
- The simulated line. Its noise is Gaussian, and nothing here has been tried on a real wire.

## Speed
`stet build bench/main.stet -o tmp/bench && tmp/bench` times each end. On one x86-64 core, the
largest frame, of 4,095 bytes, takes 8 µs to send by maps and 13 µs to read, and it lasts 129 ms on
the wire. With a margin of 3 dB, none of 40,000 such frames was lost on the simulated line, and with
no margin, 26 were. In the fallback mode it takes 0.2 ms to read, and lasts 5 s. Measuring a line and
planning for it takes 0.1 ms.

On the second example's line, collecting a month's log of 14,100 bytes takes 1.5 s with its first
sounding. It takes 3.6 s if a new mill has spoiled the maps, and 27 s if no frame by maps arrives.
For each piece, a meter hashes its log and the start that the hub has, which is at most 128 KB in all.
At 2,800 m, 50,000 bytes take 19 minutes, with or without an entry every quarter of an hour.

## Working on the package
`stet test --scripts` runs the tests and this page's examples, and `stet prove` proves the claims. Each
file in src/ describes its part of the wire format, and has its own tests beside it. The tests of both
ends together are in tests/, with a file for each subject, and what they share is in tests/helpers/.
NOTES.md has the rules that must always hold, and the finer ones that this page leaves out.
