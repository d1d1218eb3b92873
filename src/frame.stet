// A frame is a header and then a body, which is the payload and a little-endian checksum of both.
// The body is spread by the plan that the header names, or else is in the fallback mode. In a
// sounding, the known symbols come next.
//
// The checksum is the low 32 bits of the payload's XXH64, seeded with the header's. No CRC would
// do, since entries that end in their own could then take each other's places unnoticed.
//
// Two plans can have the same name. So if there's a plan, the header's XXH64 is seeded in turn with
// the plan's checksum, though that isn't sent.

must not panic

part proofs/frame

import xxh
import ./band { Carrier, Slot, Symbol, carriers, slots }
import ./constellation { Point, point_on }
import ./fallback
import ./header { Address, Header, Kind, PayloadSize, header_size, max_payload }
import ./mapped { Position }
import ./plan { Plan }
import ./refusal { Refusal, TooLong }
import ./signal { heard }
import ./sounding

const checksum_size = 4

// What stands for a plan's checksum in the fallback mode.
const no_plan: u32 = 0

// A frame that's ready to go. It makes one symbol at a time, so a meter never has to store them.
pub type Transmission {
  pub readonly header: Header,
  pub readonly plan: Frozen<Plan>?,
  bytes: List<u8>,
  sent: Size = 0,  // This leaves out the symbols that go by the plan.
  sent_by_plan: ProofOnly<Size> = proof_only(0),
  at: Position,
} where bytes.size >= header_size
  claim @header.plan == @plan?.name()
  claim @bytes[..header_size] == @header.encode()
  claim @bytes.size == header_size + @header.size + checksum_size
  claim has_checksum(@bytes[header_size..], @header, @plan?.checksum() else no_plan)
  claim if @plan is some(plan) {
    plan.is_worth_using()
      and (@sent == header_size or (@sent < header_size and @sent_by_plan == 0))
      and @at.slot == (body_start(@header) + @sent_by_plan) % slots
      and @at.bit == mapped.bits_in(@sent_by_plan, plan, body_start(@header))
  } else {
    @sent_by_plan == 0
  }

  // Every frame ends, since each symbol adds one to this sum.
  claim @sent + @sent_by_plan <= most_symbols(@header)

// A frame takes at most a symbol a byte and one mains cycle more, before any known symbols.
pub spec fn most_symbols(header: Header) -> Int {
  known = if header.kind == :sounding { sounding.symbol_count } else { 0 }
  header_size + header.size + checksum_size + slots + known
}

pub fn in_fallback(meter: Address, kind: Kind, payload: [u8], start: Slot) -> Transmission {
  require payload.size <= max_payload

  claim result.header == Header { meter, kind, size: payload.size, start, plan: none }
  claim result.plan is none and result.payload() == payload
  claim result.symbols_sent() == 0

  build(Header { meter, kind, size: payload.size, start, plan: none }, payload, none)
}

pub fn by_plan(
  meter: Address,
  kind: Kind,
  payload: [u8],
  start: Slot,
  take plan: Frozen<Plan>,
) -> Transmission {
  require payload.size <= max_payload, kind.may_use_maps
  proved require plan.is_worth_using()

  claim result.is_new(meter, kind, start)
  claim identical(result.plan, some(old plan)) and result.payload() == payload

  build(Header { meter, kind, size: payload.size, start, plan: plan.name() }, payload, plan)
}

pub fn check_size(payload: [u8]) fails TooLong {
  claim fails == (payload.size > max_payload)

  if payload.size > max_payload { fail TooLong { size: payload.size } }
}

fn build(header: Header, payload: [u8], take plan: Frozen<Plan>?) -> Transmission {
  proved require header.plan == plan?.name() and header.size == payload.size
  proved require if plan is some(named) { named.is_worth_using() }

  var bytes = List<u8>()
  bytes.reserve(header_size + header.size + checksum_size)
  bytes.extend(header.encode())
  bytes.extend(payload)
  bytes.put_le32(checksum(plan?.checksum() else no_plan, header, payload))
  Transmission { header, plan, bytes, at: Position { slot: body_start(header) } }
}

pub spec fn Transmission.payload(self) -> [u8] {
  @bytes.slice(header_size, header_size + @header.size) else []
}

pub spec fn Transmission.is_spread_by(self, plan: Plan) -> Bool {
  @plan is some(own) and own == plan
}

pub spec fn Transmission.symbols_sent(self) -> Int { @sent + @sent_by_plan }

pub spec fn Transmission.is_new(self, meter: Address, kind: Kind, start: Slot) -> Bool {
  @header.meter == meter
    and @header.kind == kind
    and @header.start == start
    and @symbols_sent() == 0
}

// Whether the frame still has bits to send, after this many symbols.
pub spec fn Transmission.has_bits_for(self, index: Int) -> Bool {
  if @plan is some(plan) and index >= header_size {
    mapped.bits_in(index - header_size, plan, body_start(@header)) < 8 * @body().size
  } else {
    index < fallback.symbol_count(@bytes.size)
  }
}

// The point that a carrier sends in one of those symbols. The first goes in the slot `start`, and
// each of the others in the slot after.
pub spec fn Transmission.point_at(self, index: Int, carrier: Carrier) -> Point {
  require index >= 0

  if @plan is some(plan) and index >= header_size {
    bit = mapped.bits_in(index - header_size, plan, body_start(@header))
    mapped.point_at(@body(), plan, (@header.start + index) % slots, bit, carrier)
  } else {
    fallback.point_at(@bytes, index, carrier)
  }
}

// Whether one of those symbols has arrived, with every point less than half a step from its place.
pub spec fn Transmission.is_legible(self, symbol: Symbol?, index: Int) -> Bool {
  opaque

  require index >= 0

  if @plan is some(plan) and index >= header_size {
    mapped.is_legible(symbol, @body(), plan, body_start(@header), index - header_size)
  } else {
    fallback.is_legible(symbol, @bytes, index)
  }
}

// Whether these are the frame's first symbols, and are legible. Anything may follow its last bit.
pub spec fn Transmission.is_heard_in(self, symbols: [Symbol?]) -> Bool {
  every index in 0..symbols.size {
    if @has_bits_for(index) { @is_legible(symbols[index], index) }
  }
}

// The same, for the symbols after its header.
pub spec fn Transmission.is_body_heard_in(self, symbols: [Symbol?]) -> Bool {
  every index in 0..symbols.size {
    if @has_bits_for(header_size + index) { @is_legible(symbols[index], header_size + index) }
  }
}

spec fn Transmission.body(self) -> [u8] { @bytes[header_size..] }

pub Transmission is Iterator {
  fn next(edit self) -> Symbol? {
    spec index = (old self).symbols_sent()

    claim if (old self).has_bits_for(index) {
      result is some(symbol) and every carrier in 0..carriers {
        point_on(symbol, carrier) == (old self).point_at(index, carrier)
      }
    } else {
      result is none or @header.kind == :sounding
    }

    // So a line with no noise meets the condition of the receivers' claims.
    claim if (old self).has_bits_for(index) { (old self).is_legible(result, index) }

    claim @symbols_sent() == index + if result is none { 0 } else { 1 }
    claim @header == old @header and @bytes == old @bytes and identical(@plan, old @plan)

    // Every symbol of a frame that names no plan is in the fallback mode, until its bytes run out.
    claim if @header.plan is none and fallback.symbol_at(@bytes, index) is some(symbol) {
      result == symbol
    }

    claim if @header.plan is none and @header.kind != :sounding {
      result == fallback.symbol_at(@bytes, index)
    }

    if @plan is some(plan) and @sent >= header_size {
      proof mapped.ends_in_time(@body().size, plan, body_start(@header), @sent_by_plan)
      symbol = try mapped.next_symbol(@bytes[header_size..], plan, edit @at)
      @sent_by_plan = proof_only(@sent_by_plan + 1)
      return symbol
    }

    symbol = try (fallback.symbol_at(@bytes, @sent) else known_symbol(@header, @sent))
    @sent += 1
    symbol
  }
}

fn known_symbol(header: Header, index: Size) -> Symbol? {
  if header.kind != :sounding { return none }
  sounding.symbol_at(sounding_start(header), try Size.of(index - fallback_length(header)))
}

pub fn read_header<S: Iterator of Symbol>(edit signal: S) -> Header fails Refusal | S.Failure {
  claim heard().size <= header_size
  claim if succeeds { heard().size == header_size }
  claim every sent: Transmission {
    if sent.is_heard_in(heard()) { succeeds and result == sent.header }
  } by {
    header_is_carried(sent, heard())
  }

  var bytes = [u8(0); header_size]
  if not fallback.receive(edit signal, edit bytes) { fail Refusal.bad_header }
  Header.decode(bytes) else fail Refusal.bad_header
}

// Returns the payload of a frame whose header names no plan.
pub fn read_in_fallback<S: Iterator of Symbol>(edit signal: S, header: Header) -> List<u8>
    fails Refusal | S.Failure {
  proved require header.plan is none

  claim if succeeds {
    heard().size == fallback.symbol_count(header.size + checksum_size)
  }

  claim if succeeds { result.size == header.size }
  claim every sent: Transmission {
    if sent.header == header and sent.is_body_heard_in(heard()) {
      succeeds and result == sent.payload()
    }
  } by {
    fallback_body_is_carried(sent, heard())
  }

  var body = List.filled(header.size + checksum_size, u8(0))
  if not fallback.receive(edit signal, edit body) { fail Refusal.cut_short(header.meter) }
  checked_payload(header, body, no_plan)
}

// Returns the payload of a frame whose header names this plan.
pub fn read_by_plan<S: Iterator of Symbol>(edit signal: S, header: Header, plan: Plan) -> List<u8>
    fails Refusal | S.Failure {
  proved require header.plan == plan.name() and plan.is_worth_using()

  claim every sent: Transmission {
    if sent.header == header and sent.is_spread_by(plan) and sent.is_body_heard_in(heard()) {
      succeeds and result == sent.payload()
    }
  } by {
    mapped_body_is_carried(sent, plan, heard())
  }

  var body = List.filled(header.size + checksum_size, u8(0))
  if not mapped.receive(edit signal, plan, body_start(header), edit body) {
    fail Refusal.cut_short(header.meter)
  }

  checked_payload(header, body, plan.checksum())
}

fn checked_payload(header: Header, take body: List<u8>, plan_sum: u32) -> List<u8> fails Refusal {
  claim succeeds == has_checksum(body, header, plan_sum)
  claim if succeeds { result == body[..header.size] }

  if body.le32(header.size) is not some(sum)
      or sum != checksum(plan_sum, header, body[..header.size]) {
    fail Refusal.damaged(header.meter)
  }

  body.truncate(header.size)
  body
}

spec fn has_checksum(body: [u8], header: Header, plan_sum: u32) -> Bool {
  body.size >= header.size + checksum_size
    and body.load_le32(header.size)
      == u32.wrap(xxh.xxh64_spec(body[..header.size], xxh.xxh64_spec(header.encode(), plan_sum)))
}

fn checksum(plan_sum: u32, header: Header, payload: [u8]) -> u32 {
  u32.wrap(xxh.xxh64(payload, seed: xxh.xxh64(header.encode(), seed: plan_sum)))
}

// The fallback mode takes a symbol for each byte.
fn body_start(header: Header) -> Slot { (header.start + header_size) % slots }

fn fallback_length(header: Header) -> Size {
  (header_size + header.size + checksum_size).round_up(fallback.block_size)
}

// The slot of a sounding's first known symbol.
pub fn sounding_start(header: Header) -> Slot { (header.start + fallback_length(header)) % slots }
