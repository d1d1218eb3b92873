part of frame

proof fn header_is_carried(sent: Transmission, symbols: [Symbol?]) {
  require symbols.size <= header_size, sent.is_heard_in(symbols)

  claim fallback.carries(symbols, sent.bytes[..header_size])
  claim Header.decode(sent.header.encode()) == sent.header

  prove every index in 0..symbols.size {
    fallback.is_legible(symbols[index], sent.bytes[..header_size], index)
  } by {
    fallback.blocks_stand_alone(symbols[index], sent.bytes, 0, header_size, index)
  }
}

proof fn fallback_body_is_carried(sent: Transmission, symbols: [Symbol?]) {
  require sent.plan is none, symbols.size <= fallback.symbol_count(sent.body().size)
  require sent.is_body_heard_in(symbols)

  claim fallback.carries(symbols, sent.body())

  // The header is exactly one block, so the body is sent as it would be on its own.
  prove every index in 0..symbols.size {
    fallback.is_legible(symbols[index], sent.body(), index)
  } by {
    fallback.blocks_stand_alone(symbols[index], sent.bytes, header_size, sent.bytes.size, index)
  }
}

proof fn mapped_body_is_carried(sent: Transmission, plan: Plan, symbols: [Symbol?]) {
  spec start = body_start(sent.header)

  require sent.is_spread_by(plan), sent.is_body_heard_in(symbols)
  require every index in 0..symbols.size {
    mapped.bits_in(index, plan, start) < 8 * sent.body().size
  }

  claim mapped.carries(symbols, sent.body(), plan, start)
}
