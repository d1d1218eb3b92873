// A driver for a modem that's unplugged partway through a frame.
import mainslink { Recording, Symbol }

pub data Unplugged {}
pub data Driver { heard: Recording, symbols_left: Int }

pub Driver is Iterator {
  fn next(edit self) -> Symbol? fails Unplugged {
    if @symbols_left == 0 { fail Unplugged {} }
    @symbols_left -= 1
    @heard.next()
  }
}
