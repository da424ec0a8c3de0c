// Collects an unbroken run of pulses from a mirror that's at a steady speed.
//
// Nothing is known of the faces yet, so a missed pulse can't be bridged. Anything odd starts the
// run again, which is what makes a pulse's place in the run tell which face it came from.

must not panic

import ./config { Config }
import ./light { Light, judge_light }
import ./pulse { Pulse, sensor_of }

// A full run has this many turns. Averaging over them takes out most of the sensors' noise.
pub const turns = 10

// The run is `pulses[..size]`. It begins with a start pulse, and a full one ends with one.
pub type Survey {
  pulses: List<Pulse>,
  size: Size = 0,
  // Whether a level in the run is outside the proper range. Then it only shows the speed.
  pub readonly has_bad_light: Bool = false,
  // How many of the run's last pulses a tracker accepted.
  accepted: Size = 0,
} where size <= pulses.size, accepted <= size

// The sensors take turns, no interval has room for a missed sweep, and every turn is at speed.
pub spec fn is_unbroken(config: Config, run: [Pulse]) -> Bool {
  turn = 2 * config.faces
  (every at, pulse in run { (pulse.sensor is :start) == (at % 2 == 0) })
    and (every at in 1..run.size { is_usual(config, at, run[at].time - run[at - 1].time) })
    and (every at in turn..run.size { config.is_at_speed(run[at].time - run[at - turn].time) })
}

pub spec fn is_well_lit(config: Config, run: [Pulse]) -> Bool {
  every pulse in run { config.min_level <= pulse.level <= config.max_level }
}

// Whether this is about the right time from the run's pulse before `at` to that one.
spec fn is_usual(config: Config, at: Int, interval: Int) -> Bool {
  usual = if at % 2 == 1 { config.sweep_ticks } else { config.flyback_ticks() }
  7 * usual <= 8 * interval <= 9 * usual
}

pub proof fn time_goes_on(config: Config, run: [Pulse], from: Int, to: Int) {
  require config.is_workable(), is_unbroken(config, run), 0 <= from <= to < run.size
  decreases to - from
  claim run[from].time <= run[to].time

  if from < to { time_goes_on(config, run, from, to - 1) }
}

pub spec fn Survey.suits(self, config: Config) -> Bool {
  @pulses.size == turns * 2 * config.faces + 1
    and is_unbroken(config, @run())
    and (@has_bad_light or is_well_lit(config, @run()))
}

pub fn Survey.new(config: Config) -> Survey {
  claim result.suits(config)

  unused = Pulse { sensor: :start, time: 0, level: 0 }
  Survey { pulses: List.filled(turns * config.pulses_per_turn() + 1, unused) }
}

pub fn Survey.run(self) -> [Pulse] { @pulses[..@size] }

pub fn Survey.is_full(self) -> Bool { @size == @pulses.size }

// Whether a whole turn has repeated the one before it, at the proper speed.
pub fn Survey.is_steady(self, config: Config) -> Bool { @size > 2 * config.pulses_per_turn() }

// How the run's levels lie against the range. Its first pulse is left out, since that may be a
// stray one that broke the run before.
pub fn Survey.light(self, config: Config) -> Light {
  require @size > 0

  if not @has_bad_light { return :proper }
  judge_light(config, @run()[1..], pulse => pulse.level)
}

pub fn Survey.clear(edit self) {
  @size = 0
  @accepted = 0
  @has_bad_light = false
}

// `is_accepted` says that a tracker took this for the pulse that was due.
pub fn Survey.add(edit self, config: Config, pulse: Pulse, is_accepted: Bool = false) {
  proved require config.is_workable(), @suits(config)
  claim @suits(config)
  claim if @run().last() is some(last) { last == pulse }

  // A run with bad light ends once it has shown the speed, to make way for a good one.
  is_over = @is_full() or (@has_bad_light and @is_steady(config))
  if is_over or not @continues(config, pulse, is_accepted) { @clear() }
  if pulse.sensor != sensor_of(@size) { return }
  @pulses[@size] = pulse
  @size += 1
  @accepted = if is_accepted { @accepted + 1 } else { 0 }
  if not config.is_proper_level(pulse.level) { @has_bad_light = true }
}

fn Survey.continues(self, config: Config, pulse: Pulse, is_accepted: Bool) -> Bool {
  run = @run()
  last = run.last() else return true
  if pulse.sensor == last.sensor { return false }

  // Faces differ by far less than an eighth, and a missed sweep adds far more.
  interval = pulse.time - last.time
  usual = if pulse.sensor is :end { config.sweep_ticks } else { config.flyback_ticks() }
  if (interval - usual).abs() > usual / 8 { return false }

  // The rest compares the pulse with the same face's a turn ago.
  at = run.size - config.pulses_per_turn()
  earlier = run.get(at) else return true
  if not config.is_at_speed(pulse.time - earlier.time) { return false }

  // A tracker allows for a changing speed, which the tests below don't. So if it accepted all the
  // pulses that they'd look at, its word is taken, or a mirror could be followed and never
  // measured.
  if is_accepted and @accepted >= min(run.size, config.pulses_per_turn() + 1) { return true }

  // Both pulses have noise, so the tolerances are doubled. Bad light needn't be steady, or a
  // failing laser would be reported as a wrong speed.
  level_change = (Int(pulse.level) - earlier.level).abs()
  if level_change > 2 * Int(config.level_tolerance) and not @has_bad_light { return false }
  before_earlier = run.get(at - 1) else return true
  (interval - (earlier.time - before_earlier.time)).abs() <= 2 * config.timing_tolerance
}
