// Collects an unbroken run of pulses from a mirror that's at a steady speed.
//
// Nothing is known of the faces yet, so a missed pulse can't be bridged. Anything odd starts the
// run again, which is what makes a pulse's place in the run tell which face it came from.

import ./config { Config }
import ./pulse { Pulse, sensor_of }

// A full run has this many turns. Averaging over them takes out most of the sensors' noise.
pub const turns = 10

// The run is `pulses[..size]`. It begins with a start pulse, and a full one ends with one.
pub type Survey { pulses: List<Pulse>, size: Size = 0 } where size <= pulses.size

pub fn Survey.new(config: Config) -> Survey {
  unused = Pulse { sensor: :start, time: 0, level: 0 }
  Survey { pulses: List.filled(turns * config.pulses_per_turn() + 1, unused) }
}

pub fn Survey.run(self) -> [Pulse] { @pulses[..@size] }

pub fn Survey.is_full(self) -> Bool { @size == @pulses.size }

// Whether a whole turn has repeated the one before it, at the proper speed.
pub fn Survey.is_steady(self, config: Config) -> Bool { @size > 2 * config.pulses_per_turn() }

pub fn Survey.clear(edit self) { @size = 0 }

pub fn Survey.add(edit self, config: Config, pulse: Pulse) {
  if @is_full() or not continues(config, @run(), pulse) { @size = 0 }
  if pulse.sensor != sensor_of(@size) { return }
  @pulses[@size] = pulse
  @size += 1
}

fn continues(config: Config, run: [Pulse], pulse: Pulse) -> Bool {
  last = run.last() else return true
  if pulse.sensor == last.sensor { return false }

  // Faces differ by far less than an eighth, and a missed sweep adds far more.
  interval = pulse.time - last.time
  usual = if pulse.sensor is :end { config.sweep_ticks } else { config.flyback_ticks() }
  if (interval - usual).abs() > usual / 8 { return false }

  // The rest compares the pulse with the same face's a turn ago. Both have noise, so the tolerances
  // are doubled.
  at = run.size - config.pulses_per_turn()
  earlier = run.get(at) else return true
  if not config.is_at_speed(pulse.time - earlier.time) { return false }
  if (Int(pulse.level) - earlier.level).abs() > 2 * Int(config.level_tolerance) { return false }
  before_earlier = run.get(at - 1) else return true
  (interval - (earlier.time - before_earlier.time)).abs() <= 2 * config.timing_tolerance
}
