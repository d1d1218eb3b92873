part of meter

// Reads one frame. If it's refused, the rest of its symbols may be left unread.
pub fn Meter.receive<S: Iterator of Symbol>(edit self, take signal: S) -> MeterEvent
    fails Refusal | S.Failure {
  // Any frame. Only an offer or a receipt changes anything, and a meter accepts only the hub's
  // frames to it, in the fallback mode.
  claim if fails or result is not :maps_changed | :log_released(_) | :log_continued(_) {
    identical(self, old self)
  }

  claim @latest_sounding == old @latest_sounding and @next_sounding == old @next_sounding
  claim never uses mapped.receive
  claim if succeeds {
    last frame.read_header returned header
      and header.plan is none
      and @is_addressed_by(header)
      and (result is :maps_changed) == (header.kind == :offer)
  }

  claim every sent: Transmission {
    if sent.is_heard_in(heard()) and not @is_addressed_by(sent.header) { fails Refusal.not_for_us }
  }

  // Limits. A command that's over the meter's limit is refused from its header, and so is a frame
  // that announces more than the hub ever puts in one.
  claim every frame.read_header returned header {
    if (old self).is_over_limit(header) {
      fails Refusal.command_too_long and heard().size == header_size
    }
  }

  claim every frame.read_header returned header {
    if (old self).is_overfull(header) { fails Refusal.malformed(_) and heard().size == header_size }
  }

  claim every sent: Transmission {
    if sent.is_heard_in(heard()) {
      (if @is_over_limit(sent.header) { fails Refusal.command_too_long })
        and (if @is_overfull(sent.header) { fails Refusal.malformed(_) })
    }
  }

  // No memory is set aside for either of those, or for an offer that's too large.
  claim before frame.read_in_fallback(_, header) {
    (header.kind != :command or header.size <= old @max_command)
      and not (old self).is_overfull(header)
      and (header.kind != :offer or header.size <= offer_size(old @room))
  }

  claim if succeeds and result is :command(command) { command.size <= @max_command }

  // Commands and requests. A legible one is passed on to the caller.
  claim every sent: Transmission {
    if sent.is_heard_in(heard()) and @lets_in(sent.header) {
      match sent.header.kind {
        :command => succeeds and result is :command(command) and command == sent.payload()
        :sounding_request => succeeds and result is :sounding_wanted
        :piece_request => every request: PieceRequest {
          if sent.payload() == request.encode() { succeeds and result == :piece_wanted(request) }
        }
        else => true
      }
    }
  }

  // Offers. Whatever the signal, it takes exactly the plan that it read, and only in answer to its
  // latest sounding. It takes every such offer that's legible.
  claim if succeeds and result is :maps_changed {
    last frame.read_in_fallback returned offer and @has_offered_plan(offer)
  }

  claim every sent: Transmission {
    if sent.is_heard_in(heard()) and @is_addressed_by(sent.header) and sent.header.kind == :offer {
      if @takes_offer(sent.payload()) {
        succeeds and result is :maps_changed and @has_offered_plan(sent.payload())
      } else if @is_stale_offer(sent.payload()) {
        fails Refusal.stale_offer
      } else {
        fails
      }
    }
  }

  // Receipts. Whatever the signal, it keeps every byte unless it reads a receipt for a log that
  // holds it. It takes every such receipt that's legible.
  claim if succeeds and result is :log_released(_) | :log_continued(_) {
    last frame.read_header returned header
      and header.kind == :receipt
      and last frame.read_in_fallback returned receipt
      and @has_acted_on(receipt, before: old self, event: result)
      and identical(@plan, old @plan)
  } else {
    identical(@held, old @held)
  }

  claim every sent: Transmission {
    if sent.is_heard_in(heard()) and @lets_in(sent.header) and sent.header.kind == :receipt {
      succeeds == (old self).takes_receipt(sent.payload())
        and if succeeds { result is :log_released(_) | :log_continued(_) }
    }
  }

  var rest = take signal
  header = frame.read_header(edit rest)
  @check(header)
  payload = frame.read_in_fallback(edit rest, header)
  match header.kind {
    :command => :command(payload)
    :sounding_request => :sounding_wanted
    :offer => {
      @accept_offer(payload)
      :maps_changed
    }
    :receipt => @accept_receipt(payload)
    :piece_request =>
      :piece_wanted(PieceRequest.decode(payload) else fail Refusal.malformed(@address))
    :reading | :sounding | :piece => never
  }
}

// Headers and limits.

fn Meter.check(self, header: Header) fails Refusal {
  // A meter reads nothing but the fallback mode.
  claim if succeeds { header.plan is none and header.meter == @address }

  if header.kind.is_from_meter or header.meter != @address { fail :not_for_us }

  // These come before the body is read, so that it can't fill the memory on its way in.
  if header.kind == :offer and header.size > offer_size(@room) { fail :too_many_maps }
  if header.kind == :command and header.size > @max_command { fail :command_too_long }
  if header.kind == :sounding_request and header.size > 0 { fail :malformed(@address) }
  if header.kind == :receipt and header.size > id_size { fail :malformed(@address) }
  if header.kind == :piece_request and header.size > request_size { fail :malformed(@address) }
}

pub spec fn Meter.is_addressed_by(self, header: Header) -> Bool {
  header.meter == @address
    and header.kind is :command | :offer | :sounding_request | :receipt | :piece_request
}

pub spec fn Meter.is_over_limit(self, header: Header) -> Bool {
  header.meter == @address and header.kind == :command and header.size > @max_command
}

// A receipt is 14 bytes, and a request for a piece is 12. They're written out, and not taken from
// the constants that `check` uses, so that a slip in one of those breaks the proof.
pub spec fn Meter.is_overfull(self, header: Header) -> Bool {
  header.meter == @address and match header.kind {
    :sounding_request => header.size > 0
    :receipt => header.size > 14
    :piece_request => header.size > 12
    else => false
  }
}

// Whether a frame is for this meter, and isn't refused by either of those limits.
spec fn Meter.lets_in(self, header: Header) -> Bool {
  @is_addressed_by(header) and not @is_over_limit(header) and not @is_overfull(header)
}

// Offers.

// An empty offer says to use the fallback mode, which is safe whatever the line is like.
fn Meter.accept_offer(edit self, payload: [u8]) fails Refusal {
  proved require payload.size <= offer_size(@room)

  claim succeeds == @takes_offer(payload)
  claim if succeeds { @has_offered_plan(payload) }
  claim if @is_stale_offer(payload) { fails Refusal.stale_offer }

  if payload.is_empty() {
    @plan = none
    return
  }

  offer = Offer.decode(payload) else fail :malformed(@address)
  if not offer.plan.is_worth_using() { fail :malformed(@address) }
  if offer.answers != @latest_sounding { fail :stale_offer }
  @plan = Frozen.of(offer.plan)
}

pub spec fn Meter.has_offered_plan(self, payload: [u8]) -> Bool {
  plan = @plan else return payload.is_empty()
  @latest_sounding is some(answers) and Offer { plan, answers }.is_encoded_by(payload)
}

pub spec fn Meter.takes_offer(self, payload: [u8]) -> Bool {
  payload.is_empty() or any offer: Offer {
    offer.is_encoded_by(payload) and @can_use(offer.plan) and offer.answers == @latest_sounding
  }
}

pub spec fn Meter.is_stale_offer(self, payload: [u8]) -> Bool {
  any offer: Offer {
    offer.is_encoded_by(payload) and @can_use(offer.plan) and offer.answers != @latest_sounding
  }
}

spec fn Meter.can_use(self, plan: Plan) -> Bool {
  plan.maps.size <= @room and plan.is_worth_using()
}

// Receipts.

fn Meter.accept_receipt(edit self, payload: [u8]) -> MeterEvent fails Refusal {
  claim succeeds == (old self).takes_receipt(payload)
  claim if succeeds {
    @has_acted_on(payload, before: old self, event: result)
  } else {
    identical(@held, old @held)
  }

  id = LogId.decode(payload) else fail :malformed(@address)
  if not @held.release(id) { fail :stale_receipt }
  if @log() is some(rest) { :log_continued(rest.number) } else { :log_released(id.number) }
}

// Whether this is the receipt for the log as it stood when it had this size.
spec fn Meter.is_receipt_for(self, receipt: [u8], size: Int) -> Bool {
  @log() is some(log)
    and log.bytes.slice(0, size) is some(bytes)
    and size <= 65_535
    and receipt == LogId(log.number, bytes).encode()
}

pub spec fn Meter.takes_receipt(self, receipt: [u8]) -> Bool {
  (@log() is some(log) and @is_receipt_for(receipt, log.bytes.size))
    or (@answered() is some(size) and @is_receipt_for(receipt, size))
}

// Whether the meter has let go of just the bytes that the receipt is for, and the event says so.
spec fn Meter.has_acted_on(self, receipt: [u8], before: Meter, event: MeterEvent) -> Bool {
  earlier = before.log() else return false
  @answered() is none and match event {
    :log_released(number) => before.is_receipt_for(receipt, earlier.bytes.size)
      and number == earlier.number
      and @log() is none
    :log_continued(number) => before.answered() is some(size)
      and before.is_receipt_for(receipt, size)
      and number == (earlier.number + 1) % (1 << 32)
      and @log() is some(rest)
      and rest.number == number
      and not rest.bytes.is_empty()
      and earlier.bytes.slice(size, earlier.bytes.size) == rest.bytes
    else => false
  }
}
