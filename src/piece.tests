const id = LogId { number: 9, size: 0x0105, checksum: 77 }

test "the formats, worked by hand" {
  request = PieceRequest {
    turn: 0x0403_0201,
    offset: 0x0605,
    plan: 0x0807,
    fallback_size: 0x0a09,
    start_check: 0x0c0b,
  }

  expect request.encode() == [1, 2, 3, 4, 5, 6, 7, 8, 9, 10, 11, 12]
  expect check_of("abc") == 0x0999  // The published XXH64 ends in these.
  expect encode(0x0403_0201, id, 0x0103, "hi") == concat([[1, 2, 3, 4], id.encode(), [3, 1], "hi"])
  expect encode_no_log(0x0403_0201) == [1, 2, 3, 4]
}

test "a request reads back" (request: PieceRequest) {
  expect PieceRequest.decode(request.encode()) == request
}

test "an answer reads back" (turn: TurnNumber) {
  expect Answer.decode(encode_no_log(turn)) == Answer { turn, piece: none }
  expect Answer.decode(encode(turn, id, 0x0103, "hi"))
    == Answer { turn, piece: Piece { id, offset: 0x0103, bytes: "hi".bytes } }
}

test "a request that's short, or that asks for more than a frame holds, makes no sense" {
  expect PieceRequest.decode([0; 11]) is none
  expect PieceRequest.decode([0, 0, 0, 0, 0, 0, 0, 0, 0xeb, 0x0f, 0, 0])?.fallback_size == 4075
  expect PieceRequest.decode([0, 0, 0, 0, 0, 0, 0, 0, 0xec, 0x0f, 0, 0]) is none
}

test "an answer that's short, or that runs past the end of its log, makes no sense" {
  expect Answer.decode(encode(1, id, 0, [])[..each(0, 3, 5, 19)]) is none
  expect Answer.decode(encode(1, id, 0x0104, "hi")) is none
}
