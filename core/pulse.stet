// What the two sensors report.

// A reading of the counter. It never wraps, so a host with a narrow counter has to extend it.
pub type Time = Int where 0 <= it <= 1 << 62

pub type Sensor = start | end

// The beam crossed a sensor. `level` is in proportion to the light that reached it.
pub data Pulse { sensor: Sensor, time: Time, level: u16 }

// A turn's pulses are numbered from 0. Face f has the start pulse 2f and the end pulse 2f + 1.
pub fn sensor_of(number: Int) -> Sensor {
  if number % 2 == 0 { :start } else { :end }
}
