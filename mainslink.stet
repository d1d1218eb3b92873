// A power-line link between a hub and its meters. It measures the noise on each carrier through the
// mains cycle, and negotiates maps of how many bits each can safely hold.
//
//     var hub = Hub(), meter = Meter(7, room: 4), line = Line(800, seed: 1)
//     _ = hub.receive(line.carry(meter.sound()))
//     _ = meter.receive(line.carry(hub.offer(7)))
//     event = hub.receive(line.carry(meter.send("1204.5 kWh")))
//
// The package does no input or output. Sending returns an iterator of symbols, and receiving takes
// one, so the caller decides when to poll, retry or sound the line again. To fetch a meter's whole
// log, start with `Hub.collect`, which decides those itself.

pub module

import ./src/band
import ./src/collector
import ./src/fallback
import ./src/frame
import ./src/header
import ./src/hub
import ./src/line
import ./src/link
import ./src/loading
import ./src/log
import ./src/meter
import ./src/piece
import ./src/plan
import ./src/refusal
import ./src/signal
import ./src/sounding
import ./src/tally
import ./src/tone_map
import ./src/constellation

pub type Point = constellation.Point

// The two ends.
pub type Hub = hub.Hub
pub type HubEvent = hub.HubEvent
pub type Reading = hub.Reading
pub type Meter = meter.Meter
pub type MeterEvent = meter.MeterEvent
pub type Address = header.Address
pub type Refusal = refusal.Refusal
pub type TooLong = refusal.TooLong

pub const max_payload = header.max_payload

// A meter's log, and collecting it.
pub type MeterLog = log.MeterLog
pub type LogNumber = log.LogNumber
pub type LogSize = log.LogSize
pub type LogRefusal = refusal.LogRefusal
pub type AdditionRefusal = refusal.AdditionRefusal
pub type Patience = tally.Patience
pub type Turn = hub.Turn
pub type Ending = collector.Ending
pub type Outcome = collector.Outcome
pub type NoCollection = refusal.NoCollection
pub type NotHandedOver = refusal.NotHandedOver
pub type TurnNumber = piece.TurnNumber
pub type PieceRequest = piece.PieceRequest
pub type PieceSize = piece.PieceSize

pub const max_log = log.max_log

// What they measure and agree on.
pub type Link = link.Link
pub type SoundingNumber = sounding.SoundingNumber
pub type Survey = sounding.Survey
pub type Quality = loading.Quality
pub type Margin = loading.Margin
pub type Plan = plan.Plan
pub type PlanName = plan.PlanName
pub type Room = plan.Room
pub type ToneMap = tone_map.ToneMap
pub type Bits = band.Bits

pub const fallback_bits_per_cycle = fallback.bits_per_cycle

// What goes on the wire.
pub type Transmission = frame.Transmission
pub type Header = header.Header
pub type Kind = header.Kind
pub type PayloadSize = header.PayloadSize
pub type Recording = signal.Recording
pub type Symbol = band.Symbol
pub type Carrier = band.Carrier
pub type Slot = band.Slot

pub const carriers = band.carriers
pub const slots = band.slots
pub const slot_time: Duration = band.slot_time
pub const lowest_khz = band.lowest_khz
pub const amplitude = band.amplitude

// The simulated line.
pub type Line = line.Line
pub type Appliance = line.Appliance
pub type Mill = line.Mill
pub type Dimmer = line.Dimmer
