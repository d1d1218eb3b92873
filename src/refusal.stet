import ./header { Address, max_payload }

// Why a frame wasn't accepted.
pub type Refusal = bad_header | cut_short(Address) | damaged(Address)

Refusal is Shown {
  fn text(self) -> Text {
    match self {
      :bad_header => "the frame has no valid header"
      :cut_short(meter) => "a frame from or for meter {meter} ended too soon"
      :damaged(meter) => "a frame from or for meter {meter} was damaged"
    }
  }
}

// A payload that's too long for one frame.
pub data TooLong { size: Size }

TooLong is Shown {
  fn text(self) -> Text { "a frame holds {max_payload} bytes at most, and not {@size}" }
}
