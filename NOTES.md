# Notes

## Rules that must always hold
1. No carrier is given more bits than its measured quality allows after the safety margin, in any
   part of the mains cycle.
2. A merged map is never bolder than either original.
3. A meter is never given more maps than it has room for.
4. A frame that names an unknown map is refused, even if a known map has the same name.
5. Map changes travel in the fallback mode, and a meter takes one whole or not at all.
6. A reading arrives as it was sent, or is refused, whatever checksums its bytes carry.
7. Whatever was lost or forgotten, the two ends can still talk in the fallback mode.
8. Any maps that a meter holds came in an offer with the number of its latest sounding, however
   frames were delayed, repeated or lost.
9. Whatever went before, one new sounding and the offer that answers it, both legible, leave both
   ends with the same plan.
10. A meter never reads the body of a command that's over its limit.
11. A log that's handed over is, byte for byte, one that its meter held, as it was given or as an
    addition or a receipt left it, however frames were lost, damaged, delayed or repeated, whichever
    end restarted, and whatever checksums its bytes carry.
12. A meter lets go of a byte only after the hub's caller has confirmed a log that holds it, and no
    receipt, however delayed or repeated, causes a byte to be handed over under two numbers.
13. Every collection ends, whatever is heard.
14. An addition is taken whole or not at all, and one that's refused changes nothing. It never changes
    a log's number or the bytes that were already in it, and costs the hub none of the bytes that it
    has fetched, during a collection or after one that gave up.

## Other rules that a user would notice
- A line whose plan would be no faster than the fallback mode gets no plan.
- A meter refuses an offer that's too large from its header alone. It only refuses one as stale if
  nothing else is wrong with it.
- The hub answers any meter's sounding, and keeps what it learns until `forget`.
- A meter's slots are counted from its own mains, so it may be on any phase.
- A collection also gives up if starting afresh has left it with fewer bytes as many times as its
  limit on idle turns. Otherwise a meter that kept restarting with new logs could keep it going
  forever.
- If a restarted meter has a longer log with the same number, the hub almost always starts afresh at
  the first answer. One time in 65,536, it only finds out once it has fetched the rest.
- An ending counts the soundings that its collection asked for, even those that were lost.
- After sending a receipt again, a collection asks the meter what it has. So it finds nothing new
  only once the meter has let the log go, and it collects the next log if the meter has one by then.
- Starting a collection for a meter that's in one begins the counts again, and keeps the bytes.
- A collection hands nothing over until it has heard from the meter itself. So a log that its meter
  has lost isn't handed over again, even if it was never confirmed.
- The last log that was handed over may be confirmed more than once, to get another receipt.
- A meter's latest answer is the last piece that it made, even if that was empty, was never heard, or
  answered a repeated request.
