# Reviews

## 2027-01-08, at 02ec32c
Everything here was seen through a separate project that imports the package. Unless it says
otherwise, each case starts as the ticket's do: margin 3 dB, meter 7 with room for three maps, and
600 m, seed 1, past a 35 dB mill at 42 kHz and a 32 dB dimmer in slot 3.

### Bugs
**1. Logs that carry their own CRC-64 are taken for each other, so one is lost, or a mixture is handed
over.** It takes a restarted meter that reuses a number for a log of the same size, and a caller that
ends each log or entry in its CRC-64/XZ. Below, `sealed(text)` is the text's bytes followed by
`crc.crc64(0, text).le_bytes()`.

- *Lost.* Give the meter log 1, `sealed("2027-01-07 1204.5 kWh")`. Collect it, confirm it and carry the
  receipt. Make the meter anew with its saved sounding number, give it log 1,
  `sealed("2027-01-08 1211.9 kWh")`, and collect. No frame is lost.
  - Right: the second log is handed over, and kept until it's confirmed (NOTES.md, rule 12). That's
    what happens if the logs end in a CRC-32.
  - Seen: `:nothing_new` after 3 turns, and the meter lets go of a log that was never handed over.
- *Mixed.* Negotiate, give the meter an empty log 1, and add 400 entries,
  `sealed("2027-01-07 {i.zero_pad(6)}")` for i in `0..400`. Collect, and lose every frame after the
  first answer, so that it gives up with 4,075 bytes. Make the meter anew, build log 1 in the same way
  with "2027-01-08", and collect with no losses.
  - Right: just the new 10,000 bytes (rule 11, and case 5 of the ticket for collections).
  - Seen: it hands over the old log's first 4,075 bytes and the new one's last 5,925, which no meter
    ever held. The hub lets that be confirmed, and its receipt makes the meter drop the real log.

That ticket lets a checksum stand for the contents. But these logs don't meet by chance or by forgery,
and the caller did what README.md said was enough: "give each log a new number, or put its date in it".

**2. Minor: starting a collection again drops the piece that the hub has just taken.** Negotiate, give
the meter 14,100 bytes, start a collection and carry two turns with their answers. Call
`hub.collect(7)` again, and lose every frame.
- Right: `:gave_up(8150)`, as it is without the second call. NOTES.md says that this "begins the counts
  again, and keeps the bytes".
- Seen: `:gave_up(4075)`. It only costs fetching that piece again.

### For the owner to decide
README.md or NOTES.md names each of these gaps, and each could hurt a user.
- **A log whose receipts always come after the next entry fills up, and entries are then refused.**
  With 96 entries of 5 bytes a day, and one of them between each day's handover and its receipt, the
  meter let nothing go until day 137, and refused 45 entries. A caller that takes over a quarter of an
  hour to store a log would always meet this, and is given every earlier entry again each day.
- **A growing log may never arrive over a bad line.** At 2,800 m, 50,000 bytes arrive in 19 minutes.
  With an entry added every quarter of an hour, they hadn't after 3 hours of collecting, and the log
  only gets longer. A month's log still arrives at 2,850 m.
- **A hub that restarts with the default turn number believes a delayed answer.** It handed over log 1
  while the meter held log 2. A delayed "no log" likewise gave `:nothing_new` while the meter held one,
  which README.md didn't mention. Both times, the next collection was right.
- **A meter that restarts with the default sounding number takes an old offer.** It then had 8 bits on
  a carrier measured at -6 dB. The owner has accepted this gap and the last, but in both the unsafe
  choice is the default.
- **A few collections are much slower than the rest.** With one frame in five lost, 65,535 bytes took
  5.4 s at the median of 300 seeds, and 83 s at worst. With 35% lost, the median was 12 s, and one in
  ten took over 90 s.

### Tried, with nothing wrong
- Readings of every size from 0 to 4,095 bytes, with room for 1, 3 and 16 maps, and varied slots.
- Logs at the edges of a piece and up to 65,535 bytes, built a byte at a time, with a patience of 10.
- The largest log over lines of 0 to 65,535 m, with margins of 0, 3 and 255 dB, and with up to half of
  the frames lost. A month's log under 174 repeating patterns of loss.
- 1,000 runs of 400 drawn steps, with delayed, repeated and echoed frames, additions, reused numbers,
  and restarts that saved nothing. No drawn log was mixed or dropped unconfirmed, and a quiet line then
  always collected what was left.
- Releasing an importer that has a driver of its own.

### What README.md called proved
- "Carriers that hold no bits can take any noise" suggested that the proofs cover a mill which the maps
  go around. But every header uses every carrier. With a 45 dB mill at 63 kHz, none of 1,000 readings
  was legible, though all arrived.
- The claims still hold if `meter.answer` sends a sounding numbered 0, and keeps the old plan. Tests
  catch that slip.
- The claims still hold if a new collection takes an answer to turn 0 before its first turn. No test
  catches that slip either. The committed code has neither.

## 2027-01-08, at 825bae2
A second review of the same code, aimed at what the first left out: damage that isn't random, other
lines, noise that changes, and many meters. It was done in the same way, and cases start as they do
above. The code hasn't changed, so the two bugs above are still open.

### Bugs
**1. A garbled reading is accepted if its entries each end in their own CRC-32.** It takes damage that
puts real symbols in the wrong place, as a driver with a stale buffer would. `Line`'s noise doesn't do
that, so the conditions are narrow. Below, an entry is 12 bytes of text followed by
`crc.crc32(0, text).le_bytes()`, and the reading is eight of them, "00:00 1204.0" to "07:00 1204.7".

- *One mains cycle is heard twice.* The meter has no plan. Carry `meter.send(reading)`, copy the
  recording's symbols `24..40` over `40..56`, and give it to the hub.
  - Right: `:damaged(7)`. A reading arrives as it was sent, or is refused (NOTES.md, rule 6), and
    README.md says that about one garbled body in four billion would pass.
  - Seen: a `:reading` with the 01:00 entry twice, and none for 02:00. All 56 ways of putting one
    entry's cycle in another's place were accepted.
- *Two frames are joined.* Also send a reading with 1311 in place of 1204, from the same slot. Give the
  hub the first frame's first 72 symbols, and then the second's from 72 on.
  - Right: `:damaged(7)`, as above.
  - Seen: a `:reading` with four entries of each, which the meter never sent. Of the 144 places to join
    them, 56 gave a mixture. By maps, with 240 entries in each reading, 39 of 98 did.

Every entry still passes its own check, so the caller can't tell from that. If the entries end in a
CRC-32C or in zeros, none of these gives a wrong reading. The hub also took a piece of a log that was
garbled in the first way, but the log that it handed over was right.

### For the owner to decide
- **Any other hub on the wire can take a meter's log, and make the meter drop it.** A second `Hub()`
  collected meter 7's 14,100 bytes, confirmed them and sent the receipt. The meter's own hub then found
  `:nothing_new`. The owner accepted unsigned frames before there were logs, and NOTES.md only warns of
  a forged reading or map. This loses a month's billing, and needs no forgery: an installer's test hub,
  or a neighbor's that uses the same address, would do it.
- **A plan that was made at a noisy moment stays slow for good.** Give the meter room for one map, make
  the dimmer 35 dB, collect 470 bytes, and switch the dimmer off. Each of the next three logs of 65,535
  bytes took 72 s, and after `hub.forget` one took 3.2 s. The ticket asks for no sounding while the maps
  work, but README.md doesn't tell the caller to ask for one now and then.
- **On a long line, the fallback mode doesn't survive what README.md says it does.** Take a line with
  no other noise, seed 1, and 40 dB dimmers in slots 1 to 6, which spare one slot in eight. Of 100
  readings of 470 bytes, none was lost at 1,000 m, 44 at 1,500 m and all at 2,000 m. With no dimmers,
  none was lost. Mills that spare just the carriers around 90 kHz lost up to 25 at 1,500 m, and up to
  all at 2,000 m. The tests of both use 100 m, and README.md only asks for "an otherwise quiet line".
- **A few lines can't be collected from.** Of 1,500 drawn lines of up to 1,500 m, with up to five mills
  and five dimmers of 20 to 55 dB, a month's collection gave up on 8, and took from 90 to 325 s on 3.
  Their frames in the fallback mode were being lost, which is a limit that the owner has accepted.

### Tried, with nothing wrong
- Those 1,500 lines with room for 1, 3 and 16 maps. No wrong log was handed over.
- The plans for nearly 400 such lines, with every room, against a separate model. No carrier had too
  many bits, sixteen maps wasted none, and more room was never slower. With two maps, the greedy merge
  got at least 84% of the best of all possible merges.
- 18,000 readings on 300 such lines, from every slot. None was wrong, the hub never read past a frame's
  end, and a frame without its last symbol was always refused.
- The largest log with a patience of 10, while a mill or a dimmer switched every 0.1 to 10 s, and past
  900 new mills of 0 to 29 dB. It always arrived, within 12 s.
- Collections in which the meter's plan shared its name with the hub's, an old sounding came before any
  of the first eight turns, or the meter's driver sent in the wrong slot.
- All 65,536 meters collected at once, with their answers in reverse order, and a third of them
  forgotten as they ended.
- Turn and sounding numbers that wrap during a collection, and a log that's added to itself.
- README.md's figures for rates, lost frames and the time to read a frame, against the demo and the
  benchmark.
