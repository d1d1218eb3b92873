// Returns the moves that follow, as the hub hears these answers to them.
fn moves_after(edit tactics: Tactics, answers: [Heard]) -> List<Move> {
  answers.map(heard => tactics.next_move(heard, has_sounded: false, has_plan: true))
}

const failed_round: [Heard; 3] = [:nothing, :nothing, :in_fallback(32)]

fn begun() -> Tactics {
  var tactics = Tactics()
  expect moves_after(edit tactics, [:nothing]) == [:ask_by_maps]
  tactics
}

test "a sounding is asked for when the fourth round in a row fails, and is followed by an offer" {
  var tactics = begun()
  for next in [Move.ask_by_maps, :ask_by_maps, :ask_by_maps, :ask_for_sounding] {
    expect moves_after(edit tactics, failed_round) == [:retry_by_maps, :ask_in_fallback, next]
  }

  expect tactics.next_move(:nothing, has_sounded: true, has_plan: true) == :offer_maps
  expect moves_after(edit tactics, [:nothing]) == [:ask_by_maps]
}

test "no sounding is asked for if one round in four works" {
  var tactics = begun()
  for _ in 0..5 {
    for _ in 0..3 {
      expect not moves_after(edit tactics, failed_round).has(:ask_for_sounding)
    }

    expect moves_after(edit tactics, [:nothing, :by_maps]) == [:retry_by_maps, :ask_by_maps]
  }
}

test "a dead line is only asked for shorter pieces, which grow when it comes back" {
  var tactics = begun()
  expect moves_after(edit tactics, [:nothing; 40])[1..].all(move => move == :ask_in_fallback)
  expect tactics.fallback_size == 16

  for size in [32, 64, 128, 256, 512, 512] {
    _ = moves_after(edit tactics, [:in_fallback(16)])
    expect tactics.fallback_size == size
  }
}

test "a meter that lacks the hub's plan is offered it" {
  var tactics = begun()
  expect moves_after(edit tactics, [:in_fallback(32), :nothing]) == [:offer_maps, :ask_by_maps]
}

// Returns how much of the longest log has come at each request for a sounding, if none gives a
// plan.
fn soundings_with_no_plan(are_heard: Bool) -> List<Int> {
  var tactics = Tactics(), heard = Heard.nothing, fetched = 0, sounded_at = List<Int>()
  while fetched < max_log {
    has_sounded = are_heard and heard is :nothing
    if tactics.next_move(heard, has_sounded, has_plan: false) == :ask_for_sounding {
      sounded_at.push(fetched)
      heard = :nothing
    } else {
      fetched += 512
      heard = :in_fallback(512)
    }
  }

  sounded_at
}

test "a line that's too poor for a plan is sounded less and less often" {
  expect soundings_with_no_plan(are_heard: true) == [512, 1024, 5120, 37_888]
}

test "a sounding that's lost is asked for again sooner" {
  expect soundings_with_no_plan(are_heard: false) == [512, 1024, 2048, 4096, 8192, 16_384, 32_768]
}
