# Reviews

## 2027-01-08, at 02ec32c
Everything here was seen through a separate project that imports the package. Unless it says
otherwise, each case starts as the ticket's do: margin 3 dB, meter 7 with room for three maps, and
600 m, seed 1, past a 35 dB mill at 42 kHz and a 32 dB dimmer in slot 3.

### Bugs
**1. Logs that carry their own CRC-64 are taken for each other, so one is lost, or a mixture is handed
over.** It takes a restarted meter that reuses a number for a log of the same size, and a caller that
ends each log or entry in its CRC-64/XZ. Below, `sealed(text)` is the text's bytes followed by
`crc.crc64(0, text).le_bytes()`.

- *Lost.* Give the meter log 1, `sealed("2027-01-07 1204.5 kWh")`. Collect it, confirm it and carry the
  receipt. Make the meter anew with its saved sounding number, give it log 1,
  `sealed("2027-01-08 1211.9 kWh")`, and collect. No frame is lost.
  - Right: the second log is handed over, and kept until it's confirmed (NOTES.md, rule 12). That's
    what happens if the logs end in a CRC-32.
  - Seen: `:nothing_new` after 3 turns, and the meter lets go of a log that was never handed over.
- *Mixed.* Negotiate, give the meter an empty log 1, and add 400 entries,
  `sealed("2027-01-07 {i.zero_pad(6)}")` for i in `0..400`. Collect, and lose every frame after the
  first answer, so that it gives up with 4,075 bytes. Make the meter anew, build log 1 in the same way
  with "2027-01-08", and collect with no losses.
  - Right: just the new 10,000 bytes (rule 11, and case 5 of the ticket for collections).
  - Seen: it hands over the old log's first 4,075 bytes and the new one's last 5,925, which no meter
    ever held. The hub lets that be confirmed, and its receipt makes the meter drop the real log.

That ticket lets a checksum stand for the contents. But these logs don't meet by chance or by forgery,
and the caller did what README.md said was enough: "give each log a new number, or put its date in it".

**2. Minor: starting a collection again drops the piece that the hub has just taken.** Negotiate, give
the meter 14,100 bytes, start a collection and carry two turns with their answers. Call
`hub.collect(7)` again, and lose every frame.
- Right: `:gave_up(8150)`, as it is without the second call. NOTES.md says that this "begins the counts
  again, and keeps the bytes".
- Seen: `:gave_up(4075)`. It only costs fetching that piece again.

### For the owner to decide
README.md or NOTES.md names each of these gaps, and each could hurt a user.
- **A log whose receipts always come after the next entry fills up, and entries are then refused.**
  With 96 entries of 5 bytes a day, and one of them between each day's handover and its receipt, the
  meter let nothing go until day 137, and refused 45 entries. A caller that takes over a quarter of an
  hour to store a log would always meet this, and is given every earlier entry again each day.
- **A growing log may never arrive over a bad line.** At 2,800 m, 50,000 bytes arrive in 19 minutes.
  With an entry added every quarter of an hour, they hadn't after 3 hours of collecting, and the log
  only gets longer. A month's log still arrives at 2,850 m.
- **A hub that restarts with the default turn number believes a delayed answer.** It handed over log 1
  while the meter held log 2. A delayed "no log" likewise gave `:nothing_new` while the meter held one,
  which README.md didn't mention. Both times, the next collection was right.
- **A meter that restarts with the default sounding number takes an old offer.** It then had 8 bits on
  a carrier measured at -6 dB. The owner has accepted this gap and the last, but in both the unsafe
  choice is the default.
- **A few collections are much slower than the rest.** With one frame in five lost, 65,535 bytes took
  5.4 s at the median of 300 seeds, and 83 s at worst. With 35% lost, the median was 12 s, and one in
  ten took over 90 s.

### Tried, with nothing wrong
- Readings of every size from 0 to 4,095 bytes, with room for 1, 3 and 16 maps, and varied slots.
- Logs at the edges of a piece and up to 65,535 bytes, built a byte at a time, with a patience of 10.
- The largest log over lines of 0 to 65,535 m, with margins of 0, 3 and 255 dB, and with up to half of
  the frames lost. A month's log under 174 repeating patterns of loss.
- 1,000 runs of 400 drawn steps, with delayed, repeated and echoed frames, additions, reused numbers,
  and restarts that saved nothing. No drawn log was mixed or dropped unconfirmed, and a quiet line then
  always collected what was left.
- Releasing an importer that has a driver of its own.

### What README.md called proved
- "Carriers that hold no bits can take any noise" suggested that the proofs cover a mill which the maps
  go around. But every header uses every carrier. With a 45 dB mill at 63 kHz, none of 1,000 readings
  was legible, though all arrived.
- The claims still hold if `meter.answer` sends a sounding numbered 0, and keeps the old plan. Tests
  catch that slip.
- The claims still hold if a new collection takes an answer to turn 0 before its first turn. No test
  catches that slip either. The committed code has neither.
