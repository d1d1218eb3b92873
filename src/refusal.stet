import ./header { Address, max_payload }
import ./log { max_log }

// Why a frame wasn't accepted.
pub type Refusal =
  | bad_header
  | not_for_us
  | cut_short(Address)
  | damaged(Address)
  | malformed(Address)
  | unknown_map(Address)
  | too_many_maps
  | stale_offer
  | command_too_long
  | stale_receipt
  | stale_answer(Address)

Refusal is Shown {
  fn text(self) -> Text {
    match self {
      :bad_header => "the frame has no valid header"
      :not_for_us => "the frame is for another station"
      :cut_short(meter) => "a frame from or for meter {meter} ended too soon"
      :damaged(meter) => "a frame from or for meter {meter} was damaged"
      :malformed(meter) => "a frame from or for meter {meter} arrived whole, but makes no sense"
      :unknown_map(meter) => "a frame from meter {meter} names maps that the hub doesn't have"
      :too_many_maps => "the offer has more maps than this meter has room for"
      :stale_offer => "the offer doesn't answer this meter's latest sounding"
      :command_too_long => "the command is longer than this meter's limit"
      :stale_receipt => "the receipt is for a log that this meter doesn't have"
      :stale_answer(meter) => "an answer from meter {meter} isn't one that the hub is waiting for"
    }
  }
}

// A payload that's too long for one frame.
pub data TooLong { size: Size }

TooLong is Shown {
  fn text(self) -> Text { "a frame holds {max_payload} bytes at most, and not {@size}" }
}

// Why a meter didn't take a log.
pub type LogRefusal = log_too_long | has_a_log

LogRefusal is Shown {
  fn text(self) -> Text {
    match self {
      :log_too_long => "a log holds {max_log} bytes at most"
      :has_a_log => "the meter still has a log that the hub hasn't confirmed"
    }
  }
}

// Why a meter didn't add to its log.
pub type AdditionRefusal = no_log | log_too_long

AdditionRefusal is Shown {
  fn text(self) -> Text {
    match self {
      :no_log => "the meter has no log to add to"
      :log_too_long => LogRefusal.log_too_long.text()
    }
  }
}

// A turn was asked for, but that meter's collection has ended or was never started.
pub data NoCollection { meter: Address }

NoCollection is Shown {
  fn text(self) -> Text { "no collection is running for meter {@meter}" }
}

// A log was confirmed that isn't the last one handed over from that meter.
pub data NotHandedOver { meter: Address }

NotHandedOver is Shown {
  fn text(self) -> Text {
    "that isn't the last log that was handed over from meter {@meter}"
  }
}
