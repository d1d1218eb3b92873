fn piece_of(text: Str, from: Int, to: Int) -> Piece {
  id = LogId.of(MeterLog { number: 1, bytes: text.bytes }) else panic("the log isn't too long")
  Piece { id, offset: from, bytes: text.bytes[from..to] }
}

fn begun() -> Download {
  first = piece_of("month", 0, 2)
  var download = Download(first.id)
  download.add(first)
  download
}

test "only the piece that comes next is added" {
  var download = begun()
  for from in [1, 3] { download.add(piece_of("month", from, 5)) }
  expect download.finish() is none and download.bytes == "mo".bytes

  download.add(piece_of("month", 2, 5))
  expect download.finish() == MeterLog { number: 1, bytes: "month".bytes }
}

test "a piece of a log with the same number and size starts the download afresh" {
  var download = begun()
  download.add(piece_of("weeks", 2, 5))
  expect download.finish() is none and download.bytes.is_empty()

  download.add(piece_of("weeks", 0, 5))
  expect download.finish() == MeterLog { number: 1, bytes: "weeks".bytes }
}

test "a wrong piece that passed its frame's checksum is caught by the log's" {
  var download = begun()
  download.add(Piece { id: download.id, offset: 2, bytes: "uth".bytes })
  expect download.finish() is none and download.bytes.is_empty()
}

test "a log that has grown carries on, unless it has another number" {
  var download = begun(), renumbered = begun()
  next = piece_of("months", 2, 6)
  download.add(next)
  expect download.finish() == MeterLog { number: 1, bytes: "months".bytes }

  renumbered.add(Piece { ..next, id: LogId(2, "months") })
  expect renumbered.bytes.is_empty()
}

test "a piece from the start replaces the bytes so far, even of the same log" {
  var download = begun()
  text = each("month", "winter")
  download.add(piece_of(text, 0, 1))
  expect download.bytes == text.bytes[..1]
}
