// A simulated mirror, sensors and plate, for trying the driver without a machine.
//
// It works in floats, and shares none of the driver's arithmetic.

pub module

// Users try odd machines on it, and a crash here would look like the driver's.
must only panic explicitly

import math { tau }
import random
import ./plate { Config, Driver, Line, Pulse, Sensor, Stroke, Time }

// How one face differs from a perfect one.
pub data Face {
  // How much later its sweep starts, and how much longer it lasts, in ticks at the proper speed.
  delay: F64 = 0.0,
  stretch: F64 = 0.0,
  reflectivity: F64 = 0.9,
}

// The level of a pulse from a face that reflects everything.
pub const full_level = 20_000.0

// The fields may be changed between sweeps, to dirty a face or to jolt the motor.
pub type Mirror {
  pub faces: List<Face>,
  // As a fraction of the proper speed. The motor closes 5% of its gap to the target in each sweep.
  pub speed: F64 = 1.0,
  pub target_speed: F64 = 1.0,
  // The speed also wanders up and down by this fraction, once in 500 sweeps.
  pub wander: F64 = 0.0,
  // The most that noise moves a pulse's time, and its level.
  pub jitter: F64 = 0.0,
  pub level_noise: F64 = 0.0,
  pub readonly config: Config,
  sweeps: Int = 0,
  time: F64 = 0.0,
  rng: random.Rng,
} where faces.size > 0, sweeps >= 0

// What really happened in one sweep.
pub data Sweep {
  number: Int,
  face: Int,
  reflectivity: F64,
  // When the beam crossed each sensor, and when the next face took over.
  start: F64,
  end: F64,
  until: F64,
  // What the sensors made of it, in order. Remove one to have it missed, or add a stray one. A
  // crossing outside the counter's range gives none, as once the mirror has stopped.
  pulses: List<Pulse>,
}

// What one line left on the plate.
pub data Trace {
  line: Line,
  // The sweep and the face that really carried it.
  sweep: Int,
  face: Int,
  // The energy in each dot. It's 1 for `config.power`, a perfect reflector and the proper speed.
  energy: F64,
  marks: List<Mark>,
}

// An exposed stretch of a line, in dots from the image's left edge.
pub data Mark { from: F64, to: F64 }

// A mirror that's already at a steady speed, with sensors that have no noise.
pub fn Mirror.new(config: Config, take faces: List<Face>, seed: Int = 0) -> Mirror {
  require faces.size > 0

  Mirror { faces, config, rng: random.new(seed) }
}

// A mirror that's still spinning up, with unequal faces, a wandering motor and noisy sensors. The
// flaws suit a sweep of about a million ticks.
pub fn Mirror.realistic(config: Config, seed: Int) -> Mirror {
  var rng = random.stream(seed, 1)
  faces = List.filled_by(config.faces, _ => Face {
    delay: noise(edit rng, 150.0),
    stretch: noise(edit rng, 70.0),
    reflectivity: 0.85 + noise(edit rng, 0.06),
  })

  Mirror { ..Mirror(config, faces, seed), speed: 0.5, wander: 5e-5, jitter: 1.5, level_noise: 30.0 }
}

pub fn Mirror.next_sweep(edit self) -> Sweep {
  number = @sweeps
  face = @faces[number % @faces.size]
  speed = @speed * (1.0 + @wander * (tau * F64(number) / 500.0).sin())
  period = F64(@config.turn_ticks) / F64(@faces.size)
  sweep_ticks = F64(@config.sweep_ticks)
  start = @time + ((period - sweep_ticks) / 2.0 + face.delay) / speed
  end = start + (sweep_ticks + face.stretch) / speed
  @sweeps += 1
  @time += period / speed
  @speed += (@target_speed - @speed) * 0.05

  var pulses = List<Pulse>()
  if @sense(:start, start, face.reflectivity) is some(pulse) { pulses.push(pulse) }
  if @sense(:end, end, face.reflectivity) is some(pulse) { pulses.push(pulse) }

  Sweep {
    number,
    face: number % @faces.size,
    reflectivity: face.reflectivity,
    start,
    end,
    until: @time,
    pulses,
  }
}

// Acts as the driver's host for one sweep: passes on its pulses, runs the timer, and exposes the
// plate. Returns the lines that began, which is one at most unless something is badly wrong.
pub fn Mirror.play(self, sweep: Sweep, edit driver: Driver) -> List<Trace> {
  var traces = List<Trace>()
  for pulse in sweep.pulses {
    @run_timer(sweep, F64(pulse.time), edit driver, edit traces)
    if driver.on_pulse(pulse) is some(line) {
      traces.push(@burn(sweep, line, fetch_strokes(edit driver, pulse.time)))
    }
  }

  @run_timer(sweep, sweep.until, edit driver, edit traces)
  traces
}

fn Mirror.run_timer(self, sweep: Sweep, until: F64, edit driver: Driver, edit traces: List<Trace>) {
  while driver.deadline() is some(due) and Time.of(due) is some(now) and F64(now) <= until {
    if driver.on_timer(now) is some(line) {
      traces.push(@burn(sweep, line, fetch_strokes(edit driver, now)))
    }
  }
}

fn fetch_strokes(edit driver: Driver, now: Time) -> List<Stroke> {
  var strokes = List<Stroke>(), queue = [Stroke {}; 64]
  loop {
    count = driver.next_strokes(now, edit queue)
    if count == 0 { return strokes }
    strokes.extend(queue[..count])
  }
}

// Where these strokes land. The beam moves evenly from one sensor to the other.
pub fn Mirror.burn(self, sweep: Sweep, line: Line, strokes: [Stroke]) -> Trace {
  ticks = sweep.end - sweep.start
  dots_per_tick = F64(@config.span) / ticks
  origin = (F64(line.start) - sweep.start) * dots_per_tick - F64(@config.margin)
  light = sweep.reflectivity * F64(line.power) / F64(@config.power)

  Trace {
    line,
    sweep: sweep.number,
    face: sweep.face,
    energy: light * ticks / F64(@config.sweep_ticks),
    marks: strokes.map(stroke => Mark {
      from: origin + F64(stroke.on) * dots_per_tick,
      to: origin + F64(stroke.off) * dots_per_tick,
    }),
  }
}

fn Mirror.sense(edit self, sensor: Sensor, time: F64, reflectivity: F64) -> Pulse? {
  ticks = try Time.of(try (time + noise(edit @rng, @jitter)).round().to_int())
  level = full_level * reflectivity + noise(edit @rng, @level_noise)

  // A real sensor saturates too.
  Pulse { sensor, time: ticks, level: u16(level.round().to_int_clamped(0, 0xffff)) }
}

fn noise(edit rng: random.Rng, most: F64) -> F64 { (2.0 * rng.float() - 1.0) * most }
