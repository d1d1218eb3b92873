// A simulated stretch of village mains, between one meter and the hub.
//
// It shows a receiver what a modem chip would, after that has corrected each carrier's gain and
// phase. So loss along the wire doesn't shrink a point, but makes the noise around it larger.

import random
import ./band { Slot, Symbol, amplitude, carriers, lowest_khz, slot_after, slot_time, slots }
import ./frame { Transmission }
import ./signal { Recording }

// A machine that makes noise. Its decibels are how far its peak rises above the background.
pub type Appliance = mill(Mill) | dimmer(Dimmer)

// A motor whines all through the cycle, at one frequency and more faintly at twice that.
pub data Mill { khz: u8, decibels: u8 }

// A dimmer crackles on every carrier when it fires, which is in this slot and half a cycle from it.
// It still rings a slot later.
pub data Dimmer { slot: Slot, decibels: u8 }

// How far the background noise is below a signal that has lost nothing.
const background_decibels = -50.0

// The standard deviation of the noise on each axis, by slot and carrier.
type Deviations = [[F64; carriers]; slots]

pub type Line {
  metres: u16,
  pub readonly appliances: List<Appliance> = [],
  deviations: Deviations,
  rng: random.Rng,

  // The slot that the next symbol will go in.
  pub readonly slot: Slot = 0,
  pub readonly elapsed: Duration = 0s,
}

// The same seed always gives the same noise.
pub fn Line.new(metres: u16, seed: Int) -> Line {
  Line { metres, deviations: deviations_on(metres, []), rng: random.new(seed) }
}

pub fn Line.switch_on(edit self, appliance: Appliance) {
  @appliances.push(appliance)
  @deviations = deviations_on(@metres, @appliances)
}

// Switches off every appliance that's equal to this one.
pub fn Line.switch_off(edit self, appliance: Appliance) {
  @appliances.retain(running => running != appliance)
  @deviations = deviations_on(@metres, @appliances)
}

// Waits for the frame's slot, sends it, and returns it as it arrives.
pub fn Line.carry(edit self, take frame: Transmission) -> Recording {
  @wait_for(frame.header.start)
  Recording { symbols: (take frame).map(symbol => @pass(symbol)) }
}

// Sends a symbol in the current slot, and returns it as it arrives.
pub fn Line.pass(edit self, sent: Symbol) -> Symbol {
  var heard = sent
  for carrier, deviation in @deviations[@slot] {
    (across, up) = @rng.normal32_pair()
    heard.in_phase[carrier] = clipped(F64(sent.in_phase[carrier]) + deviation * F64(across))
    heard.quadrature[carrier] = clipped(F64(sent.quadrature[carrier]) + deviation * F64(up))
  }

  @tick()
  heard
}

pub fn Line.wait_for(edit self, slot: Slot) {
  for _ in 0..(slot - @slot).floor_mod(slots) { @tick() }
}

fn Line.tick(edit self) {
  @slot = slot_after(@slot)
  @elapsed += slot_time
}

// A receiver's converter clips whatever is beyond its range.
fn clipped(level: F64) -> i16 { i16(level.round().to_int_clamped(-32768, 32767)) }

fn deviations_on(metres: u16, appliances: [Appliance]) -> Deviations {
  var deviations = [[0.0; carriers]; slots]
  for slot in 0..slots {
    for carrier in 0..carriers {
      khz = lowest_khz + carrier
      var noise = 1.0
      for appliance in appliances { noise += appliance.noise(slot, khz) }
      noise *= power(background_decibels + loss_decibels(metres, khz))
      deviations[slot][carrier] = F64(amplitude) * (noise / 2.0).sqrt()
    }
  }

  deviations
}

// The wire loses more at higher frequencies.
fn loss_decibels(metres: u16, khz: Int) -> F64 { F64(metres) / 1000.0 * (6.0 + 0.2 * F64(khz)) }

// Returns the appliance's noise, as a multiple of the background's power.
fn Appliance.noise(self, slot: Slot, khz: Int) -> F64 {
  match self {
    :mill(mill) => {
      whine(F64(mill.decibels), khz - mill.khz)
        + whine(F64(mill.decibels) - 10.0, khz - 2 * Int(mill.khz))
    }
    :dimmer(dimmer) => {
      decibels = F64(dimmer.decibels) - 0.25 * F64(khz - lowest_khz)
      match (slot - dimmer.slot).floor_mod(slots / 2) {
        0 => power(decibels)
        1 => power(decibels - 12.0)
        else => 0.0
      }
    }
  }
}

fn whine(peak_decibels: F64, khz_away: Int) -> F64 {
  power(peak_decibels - 8.0 * F64(khz_away).abs())
}

fn power(decibels: F64) -> F64 { 10.0.pow(decibels / 10.0) }
