// Chooses each turn of a collection from what came of the last. A poor choice only costs time.
//
// The hub can't tell a frame that maps spoiled from one that was lost anyway. So it tries maps in
// rounds of two turns, and after a round fails, it asks in the fallback mode until it's answered.
// Only if four rounds in a row fail, on a line that's shown to be alive, does it ask for a
// sounding.

must not panic

import ./log { LogSize, max_log }
import ./piece { PieceSize }

pub type Move = ask_by_maps | retry_by_maps | ask_in_fallback | ask_for_sounding | offer_maps

// What the meter's answer to a turn came by, and for the fallback mode, how much it brought.
pub type Heard = nothing | by_maps | in_fallback(LogSize)

const rounds_before_sounding = 4

type Rounds = Int where 0 <= it <= rounds_before_sounding

// A piece in the fallback mode doubles when it arrives, and halves when it doesn't. The longest
// takes 0.64 s.
const shortest_piece = 16
const longest_piece = 512

// If a sounding doesn't mend the maps, this many bytes come in the fallback mode before the next.
// Each later pause is eight times as long, so a hopeless line isn't sounded again and again. A
// sounding that's lost says nothing against maps, so that only doubles it.
const first_pause = 512

pub type Tactics {
  last_move: Move? = none,
  pub readonly fallback_size: PieceSize = 32,
  failed_rounds: Rounds = 0,
  pause_left: LogSize = 0,
  next_pause: LogSize = first_pause,
}

pub fn Tactics.new() -> Tactics { Tactics {} }

// `has_sounded` says whether the hub has heard a sounding since the last move, even one that it
// didn't ask for, and `has_plan` whether it now has a plan for the meter.
pub fn Tactics.next_move(edit self, heard: Heard, has_sounded: Bool, has_plan: Bool) -> Move {
  @learn_from(heard)
  if has_sounded { @failed_rounds = 0 }
  if @last_move == :ask_for_sounding {
    @pause_left = @next_pause
    @next_pause = min(@next_pause * if has_sounded { 8 } else { 2 }, max_log)
  }

  move = @move_after(heard, has_sounded, has_plan)
  @last_move = move
  move
}

fn Tactics.learn_from(edit self, heard: Heard) {
  match heard {
    :by_maps => self = Tactics { last_move: @last_move }
    :in_fallback(size) => {
      @fallback_size = min(2 * @fallback_size, longest_piece)
      @pause_left = max(@pause_left - size, 0)
      if @asked_by_maps() { @fail_round() }
    }
    :nothing => {
      if @last_move == :ask_in_fallback { @fallback_size = max(@fallback_size / 2, shortest_piece) }
      if @last_move == :retry_by_maps { @fail_round() }
    }
  }
}

fn Tactics.move_after(self, heard: Heard, has_sounded: Bool, has_plan: Bool) -> Move {
  if heard is :nothing {
    if not has_plan { return :ask_in_fallback }
    return match @last_move else return :ask_by_maps {
      :offer_maps => :ask_by_maps
      :ask_by_maps => :retry_by_maps
      :ask_for_sounding if has_sounded => :offer_maps
      :ask_for_sounding | :retry_by_maps | :ask_in_fallback => :ask_in_fallback
    }
  }

  // The last round waits out the pause, so that maps which have recovered need no sounding.
  rounds_left = if has_plan { rounds_before_sounding - @failed_rounds } else { 0 }
  if rounds_left <= 1 and @pause_left > 0 { return :ask_in_fallback }
  if rounds_left == 0 { return :ask_for_sounding }

  // A meter that's asked by maps only answers in the fallback mode if it lacks the hub's plan.
  if heard is :in_fallback(_) and @asked_by_maps() { :offer_maps } else { :ask_by_maps }
}

fn Tactics.asked_by_maps(self) -> Bool { @last_move is some(:ask_by_maps | :retry_by_maps) }

fn Tactics.fail_round(edit self) {
  if @failed_rounds < rounds_before_sounding { @failed_rounds += 1 }
}
