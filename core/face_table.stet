// The correction table: what each face's pulses look like, and how much power it needs.

import ./config { Config }
import ./pulse { Pulse }
import ./survey

// Times are kept as shares of a turn, so that they hold at any speed.
const whole_turn = 1 << 32

type Share = Int where 0 <= it <= whole_turn

// The first and last half turns of a survey only serve to give the speed.
const measured_turns = survey.turns - 1

// One of a turn's pulses, and the time from it to the next.
type Mark { level: u16 = 0, share: Share = 0 }

pub type FaceTable { marks: List<Mark>, powers: List<u16>, pub readonly is_measured: Bool = false }
  where marks.size == 2 * powers.size

pub fn FaceTable.new(config: Config) -> FaceTable {
  FaceTable {
    marks: List.filled(config.pulses_per_turn(), Mark {}),
    powers: List.filled(config.faces, u16(0)),
  }
}

pub spec fn FaceTable.is_within(self, max_power: Int) -> Bool {
  every power in @powers { power <= max_power }
}

pub fn FaceTable.forget(edit self) { @is_measured = false }

pub fn FaceTable.power(self, face: Int) -> u16 { @powers[face] }

// The time from the pulse with this number to the next one.
pub fn FaceTable.ticks_after(self, number: Int, turn_ticks: Int) -> Int {
  (@marks[number].share * turn_ticks + whole_turn / 2) >> 32
}

// How much brighter or dimmer a pulse is than the one with this number should be.
pub fn FaceTable.level_error(self, number: Int, pulse: Pulse) -> Int {
  (Int(pulse.level) - @marks[number].level).abs()
}

// Fills the table from a full survey, which begins and ends at `first_face`. If some face would
// need more power than the laser may have, the table is left unmeasured.
pub fn FaceTable.measure(edit self, config: Config, run: [Pulse], first_face: Size = 0) {
  require @powers.size == config.faces, run.size == survey.turns * @marks.size + 1
  claim if (old self).is_within(config.max_power) { @is_within(config.max_power) }

  for at in 0..@marks.size {
    @marks[(2 * first_face + at) % @marks.size] = average_mark(run, at, config.faces)
  }

  var total: i128 = 0
  for face in 0..config.faces { total += @dose(face) }

  @is_measured = false
  for face in 0..config.faces {
    @powers[face] = even_power(config, @dose(face), total / config.faces) else return
  }

  @is_measured = true
}

fn average_mark(run: [Pulse], number: Int, faces: Int) -> Mark {
  first = if number < faces { number + 2 * faces } else { number }
  var levels = 0, shares = 0
  for turn in 0..measured_turns {
    at = first + turn * 2 * faces

    // Each interval is set against the turns that are centered on its two ends. Against a fixed
    // turn, a mirror that was slowing down would seem to have longer faces toward the end.
    turn_ticks = (turn_around(run, at, faces) + turn_around(run, at + 1, faces)) / 2
    shares += (run[at + 1].time - run[at].time) * whole_turn / turn_ticks
    levels += run[at].level
  }

  Mark {
    level: u16((levels + measured_turns / 2) / measured_turns),
    share: shares / measured_turns,
  }
}

fn turn_around(run: [Pulse], at: Int, faces: Int) -> Int {
  run[at + faces].time - run[at - faces].time
}

// The energy that a face gives a dot for each unit of power, on an arbitrary scale. A face gives
// more if it's brighter, and if it sweeps more slowly.
fn FaceTable.dose(self, face: Int) -> Int {
  (Int(@marks[2 * face].level) + @marks[2 * face + 1].level) * @marks[2 * face].share
}

// The power at which a face exposes as an average one does, or none if that's over the limit.
fn even_power(config: Config, dose: Int, average_dose: i128) -> u16? {
  claim if result is some(power) { power <= config.max_power }

  if dose <= 0 { return none }
  power = (average_dose * config.power + dose / 2) / dose
  if power > config.max_power { none } else { u16(power) }
}

// Returns the face that gave the run's last pulse, which has to be a start pulse. It returns none
// unless the run's last turn fits the table in just one position, and is well off in all others.
pub fn FaceTable.recognize(self, config: Config, run: [Pulse]) -> Int? {
  require run.size > @marks.size, run.size % 2 == 1

  if not @is_measured { return none }
  turn = run[run.size - @marks.size - 1..]
  var found: Int? = none
  for face in 0..@powers.size {
    if not @fits(config, turn, face, slack: 2) { continue }
    if found is not none or not @fits(config, turn, face, slack: 1) { return none }
    found = face
  }

  found
}

// Whether a turn that begins and ends at this face matches the table, within `slack` tolerances.
fn FaceTable.fits(self, config: Config, turn: [Pulse], face: Int, slack: Int) -> Bool {
  turn_ticks = turn[@marks.size].time - turn[0].time
  for at in 0..@marks.size {
    number = (2 * face + at) % @marks.size
    timing_error = turn[at + 1].time - turn[at].time - @ticks_after(number, turn_ticks)
    if timing_error.abs() > slack * config.timing_tolerance { return false }
    if @level_error(number, turn[at]) > slack * config.level_tolerance { return false }
  }

  true
}
