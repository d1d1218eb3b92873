// A wire with no noise, on which a test draws what becomes of each frame.
import mainslink { Recording, Symbol, Transmission }

pub type Fate =
  | arrives
  | lost
  | cut(u8)           // Only this many symbols arrive.
  | hit(u8, Symbol)   // One symbol is replaced.
  | overtaken_by(u8)  // An earlier frame arrives in its place.

// Every frame is kept, so one that's lost can still turn up late.
pub data Wire { frames: List<Transmission> = [] }

// Returns what's heard.
pub fn Wire.carry(edit self, frame: Transmission, fate: Fate) -> Recording {
  @frames.push(frame)
  var symbols = (copy frame).list()
  match fate {
    :arrives => {}
    :lost => symbols.clear()
    :cut(size) => symbols.truncate(size)
    :hit(at, noise) => symbols[Int(at) % symbols.size] = noise
    :overtaken_by(age) => symbols = @earlier_like(frame, age).list()
  }

  Recording { symbols }
}

// Returns a frame that went the same way as this one did, and so could be mistaken for it.
pub fn Wire.earlier_like(self, frame: Transmission, age: u8) -> Transmission {
  alike = @frames.filter(other => {
    other.header.meter == frame.header.meter and other.header.kind == frame.header.kind
  })

  alike[alike.size - 1 - Int(age) % alike.size]
}
