// The payload of an offer of maps is a plan's encoding, and then the little-endian number of the
// sounding that it answers. The number fits in what would be the padding of the frame's last block,
// so it takes no time on the wire. An offer with no maps has an empty payload.

must not panic

import ./plan { Plan, Room, encoded_size }
import ./sounding { SoundingNumber }

const number_size = 2

pub data Offer { plan: Plan, answers: SoundingNumber }

pub fn offer_size(map_count: Room) -> Size { encoded_size(map_count) + number_size }

// This is inline for the same reason as `Plan.encode`.
pub inline fn Offer.encode(self) -> List<u8> {
  claim @is_encoded_by(result)

  var bytes = @plan.encode()
  bytes.put_le16(@answers)
  bytes
}

pub fn Offer.decode(bytes: [u8]) -> Offer? {
  claim if result is some(offer) { offer.is_encoded_by(bytes) }
  claim every offer: Offer {
    if offer.is_encoded_by(bytes) { result == offer }
  }

  plan_size = try Size.of(bytes.size - number_size)
  Offer { plan: try Plan.decode(bytes[..plan_size]), answers: bytes.load_le16(plan_size) }
}

pub spec fn Offer.is_encoded_by(self, bytes: [u8]) -> Bool {
  plan_size = bytes.size - number_size
  plan_size >= 0
    and @plan.is_encoded_by(bytes[..plan_size])
    and bytes.load_le16(plan_size) == @answers
}
