# Notes

## Open questions
SPEC.md is a brief, so these were decided without the owner.

- **Must the fallback mode work wherever maps do?** It doesn't where mills and dimmers together drown
  all eight copies of a bit, and offers are then lost too. On one line of 1,400 m with three dimmers
  and five mills, it lost 16 frames of 20 and maps lost none. An error-correcting code would help,
  and would change the wire format.
- **Should a meter limit the size of a command?** It doesn't, so one with room for a single map of 32
  bytes still sets aside 4 KB for the longest. Each meter would have to state a second limit.
- **Where does the package stop?** It works on one point for each carrier of each symbol. The
  modem chip below it does the FFT, finds the start of a frame and the mains' zero crossing, and
  corrects each carrier's gain and phase.
- **Do both directions need maps?** Only readings, from a meter to the hub, use them. What the hub
  sends is short, and always travels in the fallback mode, so a meter stores one set of maps and
  never has to measure anything.
- **How tiny is a meter's memory?** Each meter says how many maps it has room for, from 1 to 16.
- **How large is the safety margin?** The hub chooses, and it's 3 dB by default.
- **Should frames be signed?** They aren't. Checksums catch noise, but anyone on the wire could
  forge a reading or a map.

## Rules that must always hold
1. No carrier is given more bits than its measured quality allows after the safety margin, in any
   part of the mains cycle.
2. A merged map is never bolder than either original.
3. A meter is never given more maps than it has room for.
4. A frame that names an unknown map is refused, even if a known map has the same name.
5. Map changes travel in the fallback mode, and a meter takes one whole or not at all.
6. A reading arrives as it was sent, or is refused.
7. Whatever was lost or forgotten, the two ends can still talk in the fallback mode.
8. Any maps that a meter holds came in an offer with the number of its latest sounding, however
   frames were delayed, repeated or lost.
9. Whatever went before, one new sounding and the offer that answers it, both legible, leave both
   ends with the same plan.

## Other rules that a user would notice
- A frame carries at most 4,095 bytes, since its header has 12 bits for the size.
- A carrier holds from 0 to 10 bits. There's no error-correcting code, so one wrong point loses a
  mapped frame, and nothing is sent again unless the caller does it.
- A sounding takes 0.66 s. It only sees the noise of that time, so an appliance that starts later
  calls for another.
- A meter drops its plan when it sounds the line, and the hub keeps only the plan from the last
  whole sounding that it heard, whatever its number.
- A line whose plan would be no faster than the fallback mode gets no plan.
- A meter refuses an offer that's too large from its header alone.
- An offer is only refused as stale if nothing else is wrong with it.
- The hub answers any meter's sounding, and keeps what it learns until `forget`. It saves nothing
  across a restart.
- A meter's slots are counted from its own mains, so it may be on any phase.
