# Notes

## Open questions
SPEC.md is a brief, so these were decided without the owner.

- **Should a meter refuse a stale offer?** It doesn't, so rule 1 fails at a meter that's given an
  offer from before its latest sounding. Refusing one needs a number for each sounding, on the wire
  and in the meter. A meter that restarted would then have to sound the line again, where today one
  offer restores its plan.
- **Is a map unknown if only its name is known?** Rule 4 is taken to be about the name, which is a
  12-bit hash. So a reading by a different plan of the same name is accepted if its bytes come out
  right. Putting the whole plan under the frame's CRC-32 would refuse it, and change the wire format.
- **Where does the package stop?** It works on one point for each carrier of each symbol. The
  modem chip below it does the FFT, finds the start of a frame and the mains' zero crossing, and
  corrects each carrier's gain and phase.
- **Do both directions need maps?** Only readings, from a meter to the hub, use them. What the hub
  sends is short, and always travels in the fallback mode, so a meter stores one set of maps and
  never has to measure anything.
- **How tiny is a meter's memory?** Each meter says how many maps it has room for, from 1 to 16.
- **How large is the safety margin?** The hub chooses, and it's 3 dB by default.
- **Should frames be signed?** They aren't. Checksums catch noise, but anyone on the wire could
  forge a reading or a map.

## Rules that must always hold
1. No carrier is given more bits than its measured quality allows after the safety margin, in any
   part of the mains cycle.
2. A merged map is never bolder than either original.
3. A meter is never given more maps than it has room for.
4. A frame that names an unknown map is refused.
5. Map changes travel in the fallback mode, and a meter takes one whole or not at all.
6. A reading arrives as it was sent, or is refused.
7. Whatever was lost or forgotten, the two ends can still talk in the fallback mode.

## Other rules that a user would notice
- A frame carries at most 4,095 bytes, since its header has 12 bits for the size.
- A carrier holds from 0 to 10 bits. There's no error-correcting code, so one wrong point loses a
  mapped frame, and nothing is sent again unless the caller does it.
- A sounding takes 0.66 s. It only sees the noise of that time, so an appliance that starts later
  calls for another.
- A meter drops its plan when it sounds the line, and the hub keeps only the plan from the latest
  whole sounding.
- A line whose plan would be no faster than the fallback mode gets no plan.
- A meter takes any whole offer that fits, even a stale one. Unless that plan has the same name as
  the hub's, the hub then refuses its readings as naming an unknown map, until it sends a new offer.
- A meter refuses an offer that's too large from its header alone. It holds any other frame's bytes
  while it reads them, and that can be 4 KB for a command.
- The hub answers any meter's sounding, and keeps what it learns until `forget`. It saves nothing
  across a restart.
- A meter's slots are counted from its own mains, so it may be on any phase.
