# mainslink
A power-line link for reading meters over a village's mains. Mills add noise at particular
frequencies, and dimmers at particular moments of the mains cycle. The hub measures each of 64
carriers in each of the cycle's 16 slots, and gives the meter maps of how many bits each can safely
hold. Similar maps are merged to fit the meter's memory, and a slow fallback mode needs no map at all.
On top of that, the hub can collect a meter's log whole, whatever the line does.

## Using it
Add the package with `stet add DIR village/mainslink`, where DIR is this folder.

```stet
import village/mainslink { Dimmer, Hub, Line, Meter, Mill }

fn main() {
  var line = Line(metres: 600, seed: 1)
  line.switch_on(:mill(Mill { khz: 42, decibels: 35 }))
  line.switch_on(:dimmer(Dimmer { slot: 3, decibels: 32 }))

  // The meter sounds the line, and the hub offers it at most three maps.
  var hub = Hub(margin: 3), meter = Meter(address: 7, room: 3)
  _ = hub.receive(line.carry(meter.sound()))
  _ = meter.receive(line.carry(hub.offer(7)))

  event = hub.receive(line.carry(meter.send("1204.5 kWh"))) catch refusal {
    Console.print("Refused: {refusal}")
    return
  }

  if event is :reading(reading) {
    Console.print("Meter {reading.meter}: {reading.bytes.utf8_lossy()}")
  }
}
```

`stet run demo/main.stet` follows a meter through a new mill, a power cut and two months' logs, and
draws its maps:

      slot map  31 kHz                                                    94 kHz
         2   0  9899888752...2468888888888888888888788887877777777642.2466667666
         3   1  ..........................11.1.1.11.11111111111211111.1221122222
         4   2  2233333332..12344443344444444444444444444444444445442.2344445454

After the power cut, the line carries 6.4 kbit/s in the fallback mode, 30 with one map, 231 with
three and 247 with sixteen. A map takes 32 bytes, and a meter's set of them, its *plan*, 16 more.

The package does no input or output. Sending returns an iterator of symbols, to be put on the wire
from the slot `start`, and `receive` takes any iterator of one frame's symbols. So a modem's driver
can stand in for `Line`. Outside a collection, the caller decides who speaks when, and what to do
next:

| When | Do this |
|-|-|
| The hub gets `:sounded(meter)` | Send `hub.offer(meter)`. |
| The hub refuses a frame as `:unknown_map(meter)` | Send `hub.offer(meter)`, and ask for the reading again. |
| Readings come in the fallback mode unasked | Send `hub.offer(meter)` if `hub.link(meter)` has a plan, or else ask for a sounding now and then. |
| The hub keeps refusing frames as `:damaged(meter)` or `:cut_short(meter)` | Send `hub.ask_for_sounding(meter)`. |
| A meter gets `:sounding_wanted`, or refuses an offer as `:stale_offer` or `:too_many_maps` | Send `meter.sound()`. |
| Either end refuses a frame as `:not_for_us` | Nothing. It overheard someone else. |

`hub.send` carries your own bytes to a meter, and `meter.send_in_fallback` sends a reading that
doesn't depend on any map. Each file in src/ describes its part of the wire format, and NOTES.md has
the decisions that SPEC.md left open.

### Collecting a log
A meter keeps one log, of up to 65,535 bytes, until the hub's caller has stored it. The package splits
it into pieces, asks again for what's lost, negotiates, and turns to the fallback mode if it has to.
You only carry the frames.

```stet
import village/mainslink { Ending, Hub, Line, Meter, MeterLog }

fn collect(edit hub: Hub, edit meter: Meter, edit line: Line) -> Ending {
  hub.collect(meter.address)
  loop {
    // If no answer came, taking the next turn tells the hub so. A refused frame needs nothing more.
    frame = match hub.take_turn(meter.address, line.slot) {
      :send(next) => next
      :ended(ending) => return ending
    }

    event = meter.receive(line.carry(frame)) catch _ { continue }
    answer = meter.answer(event, line.slot) else continue

    // The answer may be a sounding, so a real meter saves `meter.next_sounding` here.
    _ = hub.receive(line.carry(answer)) catch _ { continue }
  }
}

fn main() {
  var hub = Hub(), meter = Meter(address: 7, room: 3), line = Line(metres: 600, seed: 1)
  meter.keep(MeterLog { number: 1, bytes: List.filled(65_535, u8(0)) })

  match collect(edit hub, edit meter, edit line).outcome {
    :handed_over(log) => {
      // Store the log first, since the receipt lets the meter drop it.
      receipt = hub.confirm(7, log, line.slot)
      if meter.receive(line.carry(receipt)) is :log_released(number) {
        Console.print("Log {number}: {log.bytes.size} bytes")
      }
    }
    :nothing_new => Console.print("Nothing new")
    :gave_up(held) => Console.print("Gave up with {held} bytes")
  }
}
```

- `meter.keep` refuses a longer log, or a second one. `hub.confirm` refuses any log but the last that
  was handed over from that meter.
- An `Ending` also has the collection's `turns` and `soundings`.
- It gives up after 40 turns in a row that bring no more of the log, or as many as you choose from 10
  to 1,000, as in `hub.collect(7, patience: 10)`. The next collection carries on from there, even if
  the log has grown.
- Until you confirm a log, each collection hands it over again. If the receipt is lost, the next
  collection sends it again, unless the log has grown. A hub that has restarted or forgotten the meter
  hands the log over again, so be ready to be given one that you've stored.
- The hub drops a log's bytes when you confirm it, to save memory. So if the receipt is lost and the
  log then grows, the next collection fetches all of it again, and not just what was added.
- You can take turns with several meters, and send readings, commands and negotiations between turns.
  An answer that comes after the next turn has begun is refused as `:stale_answer`.

**Give each log a new number, even after a restart.** Two logs with the same number and contents
can't be told apart, so the meter may let the second go before it's handed over. Any others are told
apart by a 64-bit hash, whatever checksums they or their entries end in.

**Two turns with one number can't be told apart either,** and a new hub numbers its turns from 0. So
an answer that's delayed across the hub's restart could bring back an earlier log, or make a collection
find nothing new when there is a log. To avoid that, save `hub.next_turn` after each `hub.take_turn`,
and before its frame is sent. After a restart, make the hub with `Hub(first_turn: saved)`. Any later
number will do, so you can save well ahead, and seldom. The numbers have 32 bits, and then start again
at 0.

### Adding to a log
A meter's caller needs no buffer of its own, since it can add each entry to the log that the meter
holds. Adding sends nothing, and the log is collected just as if it had been given whole.

```stet
import village/mainslink { Meter, MeterLog }

fn main() {
  var meter = Meter(address: 7, room: 3)
  meter.keep(MeterLog { number: 1, bytes: [] })

  room = meter.add_to_log("00:15 1204.5 kWh\n")
  Console.print("Room for {room} more bytes")
}
```

- An addition is taken whole or not at all. It's refused as `:log_too_long` if the log would pass
  65,535 bytes, and as `:no_log` if the meter has none. So once the meter has let a log go, start the
  next with `meter.keep`.
- If a receipt is for the log as it stood at the meter's latest answer, the meter lets go of just those
  bytes. Any that were added since stay, as a log with the next number (0 after 4,294,967,295), and
  `meter.receive` returns `:log_continued(number)` with that new number. Just go on adding.
- **A log that has grown may be handed over again, from its start and under the same number.** That
  happens if the meter answers again before the receipt comes, as when that's lost. A receipt for less
  than the whole log is then refused as `:stale_receipt`. So when you store logs, don't skip one
  because you've seen its number: the longer one replaces the shorter.
- An addition costs the hub none of the bytes that it has fetched, so you can add at any time. What's
  handed over is the log as it stood at the last answer.

### Numbering logs
A meter moves on to the next number by itself, so count on from its numbers, and don't use a date or a
count of your own. A receipt can also come during a collection, so look at every event.

| When | Do this |
|-|-|
| You call `meter.keep`, or get `:log_continued(number)` | Save that number, before the meter next answers the hub. |
| You get `:log_released(number)` | Give the next log `number +% 1`. |
| The meter has restarted, and lost its log | Give the next log the saved number `+% 1`. |

If you keep a copy of the log across power cuts, trim it on `:log_continued` to what `meter.log()` has,
and save it with the number. Give that back to the restarted meter under the saved number.

### Stale offers
A meter numbers its soundings from 0 to 65,535, and then starts again at 0. It only takes maps that
answer the latest sounding that it has made, whether or not that was sent or heard, and refuses any
others as `:stale_offer`. So a lost sounding or a meter's restart costs a new sounding. An offer with
no maps means "use the fallback mode", and is never stale.

A new sounding makes the answer to the last one stale. So if one is still waiting to be sent, send the
new one in its place, and if one has just gone, give its answer time to arrive first. Otherwise each
answer can come one sounding late, and the meter keeps sounding.

**Two soundings with one number can't be told apart.** A meter takes the answer to either, even with
bits that the later one ruled out. To avoid that:
- Send each sounding only once. To try again, call `meter.sound()` again.
- Save `meter.next_sounding` after each `meter.sound()`, and before its frame is sent. After a power
  cut, make the meter with `Meter(7, room: 3, first_sounding: saved)`. The default is 0.
- Don't keep a sounding or an offer for so long that its number comes round again.

### Long commands
A meter sets aside memory for the whole of a command, so give a small one a limit, as in
`Meter(7, room: 1, max_command: 16)`. That's from 0 to 4,095 bytes, and 4,095 by default. The meter
refuses a longer command as `:command_too_long`. The limit doesn't apply to offers, requests for a
sounding, readings or collections, and the hub isn't told of it.

## What's proved
A frame is *legible* if each symbol that holds its bits arrives, and noise has moved no point by half
the distance to its neighbor on either axis. Carriers that a map leaves empty can take any noise, but
the fallback mode uses every carrier, and every header is in that mode. So beside a loud mill, hardly
any frame is legible. That frames still get through there is only tested.

From a sounding to the wire:
- When the hub takes a sounding, it stores the room and the sounding number that the meter stated, and
  a *quality* for each carrier in each slot. Each quality comes from that sounding's errors on that
  carrier, in that slot. What it has measured for other meters doesn't change.
- In every plan that a hub holds, no carrier in any slot has more bits than that quality allows after
  the hub's margin, however the maps were merged.
- A merged map has, on each carrier, the smaller of its two originals' bits.
- A hub's plan fits the stated room, and so does the plan that a meter stores.
- If an offer is legible, the meter takes exactly the plan that the hub put in it, whatever it held
  before. It can only refuse if the offer is stale, or the hub planned for a meter with more room.
- Any maps that a meter holds came in an offer with the number of its latest sounding, however frames
  were delayed, repeated or lost.
- Whatever went before, one new sounding from `meter.sound` and the offer that answers it, both whole
  and legible, leave both ends with the same plan, or both with none.
- `meter.send` gives each carrier of each symbol of a reading's body just the bits that the meter's
  plan has for that slot.

What gets through:
- A legible reading arrives as it was sent, if it's by the hub's plan or in the fallback mode. So
  taking the hub's current offer mends the link, and the fallback mode works whatever was lost or
  forgotten.
- A meter gets every legible request that the hub makes of it, and every legible command that's within
  its limit.
- The hub takes every legible sounding that isn't cut short, whatever its number.
- Everything that the hub sends is in the fallback mode.
- Every frame ends, within 28 symbols more than its payload has bytes. A sounding has 512 more.

Whatever the signal:
- If a header names a plan, and the hub has none of that name for that meter, `hub.receive` refuses
  the frame before its body is read.
- The checksum of every reading by maps is checked together with that of the hub's own plan.
- `meter.receive` accepts only the hub's kinds of frame, for its own address and in the fallback
  mode. If it reports a change of maps, the meter has exactly the plan in the offer that it read,
  and any maps came with the number of its latest sounding.
- If a header announces a command for a meter that's over its limit, the meter refuses it as
  `:command_too_long`. It reads no more symbols, and doesn't call the function that sets memory aside
  for a body. It does the same, as `:malformed`, if a request or a receipt announces more than the
  hub ever puts in one.
- A frame that's refused changes nothing at either end.
- Neither end panics or reads forever, unless your own iterator panics or hangs.

Collecting a log:
- Each piece that a meter sends is from the log that it has then, with that log's number, size and
  checksum.
- Each turn makes the hub wait for an answer with that turn's number, and it only takes an answer that
  it's waiting for. That no other call makes it wait for an earlier number is only proved of
  `hub.collect`, which leaves it waiting for none, and keeps all the bytes that it has.
- A log that's handed over has the number, size and checksum that were in the last answer, which is
  checked each time. If all the pieces marked with those came from one log, and any bytes that the hub
  carried over from a shorter log were that log's start, it's that log, byte for byte, whatever other
  pieces came and in whatever order.
- Each request asks for what follows the hub's bytes, and a meter whose log begins with those sends the
  piece that comes next. When the hub takes such a piece, of the same log or a longer one with its
  number, it keeps that and all that it had, unless the log is the confirmed one.
- A meter only lets go of bytes when it reads a receipt with the number, size and checksum of its whole
  log, or of the log as it stood at its latest answer. It then lets go of just those bytes, keeps any
  others under the next number, and says which it did. It takes every such receipt that's legible.
- The hub only makes a receipt for a log that its caller has confirmed, and only the last log that was
  handed over can be confirmed.
- The hub doesn't hand over a meter's last confirmed log, until it restarts or forgets the meter.
- Every collection ends, whatever the hub hears.

Adding to a log:
- An addition is refused as `:no_log` if the meter has no log, and as `:log_too_long` if the log would
  pass 65,535 bytes. Otherwise all its bytes go at the end, and it returns the room that's left.
- One that's refused or empty changes nothing, and no addition changes anything but the log.
- Adding never changes a log's number, or the bytes that were already in it.
- All that's said above of pieces and receipts holds for a log that was added to.

## Where the proofs stop
- **A log is known by its number, size and checksum, and a turn by its number.** So reusing a log's
  number for the same contents can lose a log, and reusing a turn's can bring back an earlier one.
  "Collecting a log" says how to avoid both. That different contents have different checksums is only
  very likely: about one pair in 2^64 would share one by chance.
- **An offer is matched to a sounding by its number alone.** If two soundings share one (see above),
  a stale offer can still overload a carrier.
- **The hub takes an old sounding as new.** It then refuses the meter's readings by any other plan,
  and the meter refuses its maps as stale, until there's a new sounding.
- **A header has only a 12-bit name for its plan,** which one other plan in 4,095 shares. A reading
  by such a plan is refused as `:damaged` or `:cut_short`, and not as `:unknown_map`.
- **Room counts only the stored plan.** While a meter reads an offer, it holds its old plan, the
  offer's bytes and the new plan. A command can take as much as the meter's limit. A meter has
  its log in one copy, but a piece's frame takes up to 4 KB more, and twice that as it's being made.
  An addition asks for just the memory that its bytes need, and a receipt gives back what it frees,
  but either may have to move the log, which takes a second copy for that moment. The hub keeps up to
  64 KB of each meter's log, until that's confirmed.
- **Noise can stop the fallback mode too.** Each bit goes on eight fixed carriers and slots. If mills
  and dimmers together drown all eight, frames are lost, even where maps would get through.
- **Damage is checked for at run time,** by a CRC-16 on each header and 32 bits of an XXH64 on each
  frame. About one garbled body in four billion would pass, however small the damage, and whatever
  checksums your own bytes carry. A log's XXH64 is also checked each time that it's handed over.
- **Slots are counted from a frame's `start`.** It's up to your driver to send it then.
- The claims about receiving are proved for a `Recording`, and for a driver in proved.stet that may
  give any symbol, end or fail at any point.

## What's only tested
- That a collection gets the log, and how soon: its choice of maps, soundings and sizes of piece, that
  it carries on from one that gave up, and that it sends a lost receipt again.
- That a log built up by additions takes the same turns, soundings and time as one given whole.
- That logs are told apart, and misplaced symbols noticed, when entries end in their own checksums.
- When a collection gives up, and the counts in its ending.
- That no byte is handed over under two numbers.
- Both ends of a collection together, while frames are lost, damaged, delayed and repeated, logs
  grow, and stations restart. The proofs are about each end's own calls.
- Turning errors into decibels, the table of how much quality each number of bits needs, and that a
  good line gets a fast plan.
- That a sounding from `meter.answer` drops the plan and has the next number, as one from `meter.sound`
  does.
- That a meter sends a sounding's known symbols in the slots where the hub expects them.
- That the most similar maps are merged first. The choice is greedy, so it may not be the best.
- That on an otherwise quiet line, the fallback mode survives any one of these: dimmers that spare
  one slot in eight, mills that spare eight carriers in a row, or anything at all in three of a
  block's eight symbols. It also survives jamming on 24 neighboring carriers.
- The details of the wire format that both ends share: the header's layout, the constellations, the
  scrambling pattern, the plans' names, and that a plan's checksum covers all of it.
- That a sounding's number doesn't make an offer any longer on the wire.
- The simulated line. Its noise is Gaussian, and nothing here has been tried on a real wire.

## Speed
`stet build bench/main.stet -o tmp/bench && tmp/bench` times each end. On one x86-64 core, the
largest frame, of 4,095 bytes, takes 8 µs to send by maps and 13 µs to read, and it lasts 129 ms on
the wire. With a margin of 3 dB, none of 40,000 such frames was lost on the simulated line, and with
no margin, 26 were. In the fallback mode it takes 0.2 ms to read, and lasts 5 s. Measuring a line and
planning for it takes 0.1 ms.

On the first example's line, collecting a month's log of 14,100 bytes takes 1.5 s with its first
sounding. It takes 3.6 s if a new mill has spoiled the maps, and 27 s if no frame by maps arrives.
For each piece, a meter hashes its log and the start that the hub has, which is at most 128 KB in all.
At 2,800 m, 50,000 bytes take 19 minutes, with or without an entry every quarter of an hour.
