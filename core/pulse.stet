// What the two sensors report.

pub const max_time = 1 << 62

// A reading of the counter. It never wraps, so a host with a narrow counter has to extend it.
pub type Time = Int where 0 <= it <= max_time

// No turn at a proper speed lasts this many ticks, and so no wait for the next pulse does.
pub const turn_limit = 1 << 31

// A missed pulse is bridged at the time when it was due, which can be after the counter's last
// reading. That's by less than a turn, since two pulses in a row are never bridged.
pub const max_bridged_time = max_time + turn_limit

pub type Sensor = start | end

// The beam crossed a sensor. `level` is in proportion to the light that reached it.
pub data Pulse { sensor: Sensor, time: Time, level: u16 }

// A turn's pulses are numbered from 0. Face f has the start pulse 2f and the end pulse 2f + 1.
pub fn sensor_of(number: Int) -> Sensor {
  if number % 2 == 0 { :start } else { :end }
}
