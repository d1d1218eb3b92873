// Counts a collection's turns, and decides when it gives up.

must not panic

import ./log { LogSize, max_log }

const most_patience = 1000

// How many turns in a row may bring no more of the log.
pub type Patience = Int where 10 <= it <= most_patience

pub type Tally {
  pub readonly patience: Patience,
  pub readonly turns: Size = 0,
  pub readonly soundings: Size = 0,

  // How many bytes the hub had as the latest turn began, and the turns since that last grew.
  pub readonly held: LogSize = 0,
  pub readonly idle_turns: Size = 0,

  // How often the hub has been left with fewer bytes, as when the meter has another log. Without a
  // limit, a meter that kept restarting could bring more of some log forever.
  pub readonly fresh_starts: Size = 0,
}
  where idle_turns <= patience
    and fresh_starts < patience
    and soundings <= turns <= idle_turns + most_patience * (held + (max_log + 1) * fresh_starts)

pub fn Tally.new(patience: Patience) -> Tally { Tally { patience } }

// A bound on the turns to come, however the hub's bytes grow and shrink.
pub spec fn Tally.turns_left(self) -> Int {
  claim result >= 0

  most_patience * (max_log + 1) * most_patience - @turns
}

// Returns the tally with one more turn, or none if it's time to give up. `held` is how many bytes
// the hub has now.
pub fn Tally.with_turn(self, held: LogSize, is_sounding: Bool) -> Tally? {
  claim if result is some(next) { 0 <= next.turns_left() == @turns_left() - 1 }

  // It goes on if the last turn brought more, and otherwise until it has been patient enough.
  claim if held > @held { result is some(next) and next.idle_turns == 1 }
  claim if held == @held {
    if @idle_turns < @patience { result?.idle_turns == @idle_turns + 1 } else { result is none }
  }

  idle_turns = if held > @held { 0 } else { @idle_turns }
  fresh_starts = @fresh_starts + if held < @held { 1 } else { 0 }
  if idle_turns == @patience or fresh_starts == @patience { return none }
  Tally {
    patience: @patience,
    turns: @turns + 1,
    soundings: @soundings + if is_sounding { 1 } else { 0 },
    held,
    idle_turns: idle_turns + 1,
    fresh_starts,
  }
}
