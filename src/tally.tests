// Returns how many turns are taken, if the hub has these numbers of bytes as each is due.
fn turns_taken(held: [LogSize]) -> Int {
  var tally = Tally(10)
  for bytes in held {
    tally = tally.with_turn(bytes, is_sounding: false) else break
  }

  tally.turns
}

test "one more byte gives a collection its whole patience again" {
  expect turns_taken([0; 50]) == 10
  expect turns_taken(List.filled_by(50, turn => LogSize(min(turn / 10, 2)))) == 30
}

test "a collection that starts afresh has as long as it needs, but not ten times over" {
  expect turns_taken(List.filled_by(50, turn => LogSize(if turn == 0 { 60_000 } else { turn })))
    == 50
  expect turns_taken(List.filled_by(50, turn => LogSize(turn % 2))) == 20
}
