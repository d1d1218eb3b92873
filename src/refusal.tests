test "refusals say what's wrong" {
  expect "{Refusal.stale_receipt}" == "the receipt is for a log that this meter doesn't have"
  expect "{Refusal.stale_answer(7)}"
    == "an answer from meter 7 isn't one that the hub is waiting for"
  expect "{LogRefusal.has_a_log}" == "the meter still has a log that the hub hasn't confirmed"
  expect "{AdditionRefusal.no_log}" == "the meter has no log to add to"
  expect "{LogRefusal.log_too_long}" == "a log holds 65535 bytes at most"
  expect "{AdditionRefusal.log_too_long}" == "a log holds 65535 bytes at most"
  expect "{TooLong { size: 4096 }}" == "a frame holds 4095 bytes at most, and not 4096"
}
