// The correction table: what each face's pulses look like, and how much power it needs.

must not panic

part proofs/face_table

import ./config { Config }
import ./dot_clock { max_sweep_ticks }
import ./exposure { Exposure, is_percent_of, normal_exposure }
import ./history { is_small_step }
import ./level { Level, followed, one_level }
import ./pulse { Pulse, Time }
import ./survey { is_unbroken, is_well_lit, time_goes_on }

// Times are kept as shares of a turn, so that they hold at any speed.
const whole_turn = 1 << 32

type Share = Int where 0 <= it <= whole_turn

// The sum of a face's two levels.
type LevelSum = Int where 0 <= it <= 2 * 0xffff * one_level

// The energy that a face gives a dot for each unit of power, on an arbitrary scale. A face gives
// more if it's brighter, and if it sweeps more slowly.
type Dose = Int where 0 <= it <= 2 * 0xffff * one_level * whole_turn

// The first and last half turns of a survey only serve to give the speed.
const measured_turns = survey.turns - 1

// One of a turn's pulses, and the time from it to the next.
type Mark { level: Level = 0, share: Share = 0 }

pub type FaceTable {
  marks: List<Mark>,
  pub readonly powers: List<u16>,
  // The dose for which `config.power` is right.
  standard_dose: Dose = 0,
  pub readonly is_measured: Bool = false,
  // The time of the last pulse that it was measured from.
  pub readonly measured_at: Time = 0,
} where marks.size == 2 * powers.size
  // Only measuring makes it younger.
  claim every pub method except [measure] { @measured_at == old @measured_at }

pub fn FaceTable.new(config: Config) -> FaceTable {
  claim result.suits(config) and not result.is_measured

  FaceTable {
    marks: List.filled(config.pulses_per_turn(), Mark {}),
    powers: List.filled(config.faces, u16(0)),
  }
}

// No face has too much power, and each one's sweep has a tick for every dot, at any proper speed.
pub spec fn FaceTable.suits(self, config: Config) -> Bool {
  @powers.size == config.faces
    and (every power in @powers { power <= config.max_power })
    and if @is_measured {
      @has_right_powers(config)
        and @has_needed_powers(config)
        and every number, mark in @marks { number % 2 == 1 or mark.share >= least_share(config) }
    } else {
      true
    }
}

// With a reference level, each face has `power`, times the reference level over its own level,
// times the average sweep over its own sweep.
pub spec fn FaceTable.has_right_powers(self, config: Config) -> Bool {
  opaque

  reference = config.reference_level else return true
  @standard_dose == 2 * reference * @total_share(config.faces) / config.faces * one_level
    and every face, power in @powers {
      is_right_power(config.power, power, @exact_dose(face), @standard_dose)
    }
}

// With a reference level or without, the table has each face's need at 100 percent.
spec fn FaceTable.has_needed_powers(self, config: Config) -> Bool {
  opaque

  every face, power in @powers { @exact_dose(face) > 0 and power == @need(config, face, 100) }
}

// Whether no face needs more than `max_power` at this exposure.
pub spec fn FaceTable.can_give(self, config: Config, exposure: Int) -> Bool {
  opaque

  every face in 0..@powers.size { @need(config, face, exposure) <= config.max_power }
}

// The power that a face needs at this exposure, whether or not the laser has that much.
pub spec fn FaceTable.need(self, config: Config, face: Int, exposure: Int) -> Int {
  need_of(config, @exact_dose(face), @standard_dose, exposure)
}

spec fn need_of(config: Config, dose: Int, standard_dose: Int, exposure: Int) -> Int {
  opaque

  if dose <= 0 { return 0 }
  nearest = (standard_dose * config.power * exposure + 50 * dose) / (100 * dose)
  if config.power > 0 and config.reference_level is not none { max(nearest, 1) } else { nearest }
}

// The share of a turn that this many of the first faces' sweeps take.
spec fn FaceTable.total_share(self, faces: Int) -> Int {
  range_list(0, faces).sum(face => @marks.get(2 * face)?.share else 0)
}

spec fn FaceTable.exact_dose(self, face: Int) -> Int {
  start = @marks.get(2 * face) else return 0
  end = @marks.get(2 * face + 1) else return 0
  (start.level + end.level) * start.share
}

// `power` is the whole number nearest to `setting * standard_dose / dose`, or 1 if that would be 0.
spec fn is_right_power(setting: Int, power: Int, dose: Int, standard_dose: Int) -> Bool {
  opaque

  dose > 0
    and (power == 0) == (setting == 0)
    and 2 * setting * standard_dose < (2 * power + 1) * dose
    and (power == 1 or (2 * power - 1) * dose <= 2 * setting * standard_dose)
}

// The share of the shortest turn that has a tick for each dot.
spec fn least_share(config: Config) -> Int {
  (config.span * whole_turn).ceil_div(max(config.turn_ticks - config.turn_tolerance, 1))
}

pub spec fn FaceTable.faces(self) -> Int { @powers.size }

// Whether a pulse's level is within the tolerance of the one that the table has for it.
pub spec fn FaceTable.expects(self, config: Config, number: Int, sensed: Int) -> Bool {
  opaque

  level = @marks.get(number)?.level else return false
  (sensed * one_level - level).abs() <= config.level_tolerance * one_level
}

// Whether only the levels and the powers differ. Then the table is no younger, either.
pub spec fn FaceTable.has_timing_of(self, before: FaceTable) -> Bool {
  @is_measured == before.is_measured
    and @measured_at == before.measured_at
    and @standard_dose == before.standard_dose
    and @marks.size == before.marks.size
    and every number, mark in @marks { mark.share == before.marks[number].share }
}

pub spec fn FaceTable.has_light_of(self, before: FaceTable) -> Bool {
  @marks == before.marks and @powers == before.powers
}

// Whether nothing has changed but the level of the pulse with this number, by a little, and its
// face's power.
pub spec fn FaceTable.has_followed(self, before: FaceTable, number: Int) -> Bool {
  opaque

  0 <= number < @marks.size
    and @has_timing_of(before)
    and @marks == before.marks.with_item_at(number, @marks[number])
    and @powers == before.powers.with_item_at(number / 2, @powers[number / 2])
    and is_one_pulse_apart(before.exact_dose(number / 2), @exact_dose(number / 2))
}

spec fn is_one_pulse_apart(dose: Int, next_dose: Int) -> Bool {
  opaque

  2048 * (next_dose - dose).abs() <= dose
}

pub fn FaceTable.forget(edit self) { @is_measured = false }

pub fn FaceTable.power(self, face: Int) -> u16 {
  require 0 <= face < @powers.size

  @powers[face]
}

// The face's power on a plate with this exposure, or none if that's more than `max_power`. It's
// worked out from the dose, since scaling a power that's already rounded would magnify its steps.
pub fn FaceTable.power_at(self, config: Config, face: Int, exposure: Exposure) -> u16? {
  require 0 <= face < @powers.size
  proved require @suits(config), @is_measured
  claim (result is none) == (@need(config, face, exposure) > config.max_power)
  claim if result is some(power) {
    power == @need(config, face, exposure) and is_percent_of(power, exposure, @powers[face])
  }

  proof need_is_in_proportion(config, @exact_dose(face), @standard_dose, exposure)
  needed_power(config, @dose(face, @level_sum(face)), @standard_dose, exposure)
}

// Whether every face of a measured table can be given this exposure.
pub fn FaceTable.has_power_for(self, config: Config, exposure: Exposure) -> Bool {
  proved require @suits(config), @is_measured
  claim result == @can_give(config, exposure)

  proof if exposure <= 100 { can_give_less(self, config, exposure) }
  if exposure <= normal_exposure { return true }
  for face in 0..@powers.size {
    if @power_at(config, face, exposure) is none { return false }
  }

  true
}

// The time from the pulse with this number to the next one.
pub fn FaceTable.ticks_after(self, number: Int, turn_ticks: Int) -> Int {
  require 0 <= number < @marks.size, 0 <= turn_ticks <= max_sweep_ticks
  claim 0 <= result <= turn_ticks

  // It's that pulse's own share of the turn, to the nearest tick.
  claim 2 * (result * whole_turn - @marks[number].share * turn_ticks).abs() <= whole_turn

  (@marks[number].share * turn_ticks + whole_turn / 2) >> 32
}

pub proof fn sweep_has_room(table: FaceTable, config: Config, face: Int, turn_ticks: Int) {
  require config.is_workable(), table.suits(config), table.is_measured
  require 0 <= face < config.faces, config.is_at_speed(turn_ticks)
  claim table.ticks_after(2 * face, turn_ticks) >= config.span
}

// How much brighter or dimmer a pulse is than the one with this number should be, rounded up.
pub fn FaceTable.level_error(self, number: Int, pulse: Pulse) -> Int {
  require 0 <= number < @marks.size

  (Int(pulse.level) * one_level - @marks[number].level).abs().ceil_div(one_level)
}

// Moves the level of the pulse with this number toward one that was accepted, and sets its face's
// power for that. Returns false, and changes nothing, if that would be more than `max_power`,
// either as it is or at this exposure.
pub fn FaceTable.follow(
  edit self,
  config: Config,
  number: Int,
  sensed: u16,
  exposure: Exposure,
) -> Bool {
  require 0 <= number < @marks.size
  proved require @suits(config), @expects(config, number, sensed)
  claim @suits(config) and @expects(config, number, sensed)
  claim if result { @has_followed(old self, number) } else { identical(self, old self) }
  claim if @is_measured and (old self).can_give(config, exposure) { @can_give(config, exposure) }

  // The level does move, unless the power for it would be over the limit, to the nearest number.
  spec was = (old @marks)[number].level
  spec moved = followed(was, sensed, (old self).level_sum(number / 2))
  spec dose = ((old self).level_sum(number / 2) - was + moved) * (old @marks)[number / 2 * 2].share
  claim if result {
    @marks[number].level == moved
  } else {
    dose == 0
      or config.max_power == 0
      or 2 * config.power * max(exposure, 100) * @standard_dose
        >= (2 * config.max_power + 1) * 100 * dose
  }

  face = number / 2
  level = followed(@marks[number].level, sensed, @level_sum(face))
  level_sum = @level_sum(face) - @marks[number].level + level
  next_dose = @dose(face, level_sum)
  if exposure > normal_exposure
      and needed_power(config, next_dose, @standard_dose, exposure) is none {
    return false
  }

  @powers[face] = needed_power(config, next_dose, @standard_dose) else return false
  @marks[number].level = level
  proof if @is_measured and exposure <= 100 { can_give_less(self, config, exposure) }
  true
}

// Fills the table from a full survey, which begins and ends at `first_face`. If some face would
// need more power than a new table may give, the table is left unmeasured.
pub fn FaceTable.measure(edit self, config: Config, run: [Pulse], first_face: Size = 0) {
  require @powers.size == config.faces, run.size == survey.turns * @marks.size + 1
  proved require config.is_workable(), @suits(config), is_unbroken(config, run)
  proved require first_face < config.faces, is_well_lit(config, run)
  claim @suits(config)
  claim @measured_at == run[run.size - 1].time
  claim if @is_measured and config.reference_level is not none {
    every power in @powers { 100 * power <= 99 * config.max_power }
  }

  @measured_at = run[run.size - 1].time
  for at in 0..@marks.size {
    invariant every number, mark in @marks {
      if number % 2 == 0 and (number + @marks.size - 2 * first_face) % @marks.size < at {
        mark.share >= least_share(config)
      }
    }

    @marks[(2 * first_face + at) % @marks.size] = average_mark(config, run, at)
  }

  @standard_dose = @find_standard_dose(config)
  @is_measured = false
  for face in 0..config.faces {
    invariant config.reference_level is none or every done in 0..face {
      is_right_power(config.power, @powers[done], @exact_dose(done), @standard_dose)
        and 100 * @powers[done] <= 99 * config.max_power
    }

    @powers[face] = needed_power(config, @dose(face, @level_sum(face)), @standard_dose) else return
    if not has_headroom(config, @powers[face]) { return }
  }

  @is_measured = true
}

// A power that follows the light needs room to rise, or noise alone could spoil a plate.
fn has_headroom(config: Config, power: Int) -> Bool {
  require 0 <= power <= config.max_power

  config.reference_level is none or 100 * power <= 99 * Int(config.max_power)
}

fn average_mark(config: Config, run: [Pulse], number: Int) -> Mark {
  proved require config.is_workable(), is_unbroken(config, run)
  proved require run.size == survey.turns * 2 * config.faces + 1, 0 <= number < 2 * config.faces
  claim if number % 2 == 0 { result.share >= least_share(config) }

  faces = config.faces
  first = if number < faces { number + 2 * faces } else { number }
  var levels = 0, shares = 0
  for turn in 0..measured_turns {
    invariant if number % 2 == 0 { shares >= turn * least_share(config) }

    at = first + turn * 2 * faces
    shares += share_after(config, run, at)
    levels += run[at].level
  }

  Mark {
    level: (levels + measured_turns / 2) / measured_turns * one_level,
    share: shares / measured_turns,
  }
}

// The time from the run's pulse at `at` to the next.
fn share_after(config: Config, run: [Pulse], at: Int) -> Share {
  proved require config.is_workable(), is_unbroken(config, run)
  proved require config.faces <= at, at + 1 + config.faces < run.size
  claim if at % 2 == 0 { result >= least_share(config) }

  faces = config.faces

  // The interval lies inside both of the turns below, so its share is at most a whole turn.
  proof {
    time_goes_on(config, run, at - faces, at)
    time_goes_on(config, run, at + 1 - faces, at)
    time_goes_on(config, run, at + 1, at + faces)
    time_goes_on(config, run, at + 1, at + 1 + faces)
  }

  // Each interval is set against the turns that are centered on its two ends. Against a fixed turn,
  // a mirror that was slowing down would seem to have longer faces toward the end.
  turn_ticks = (turn_around(run, at, faces) + turn_around(run, at + 1, faces)) / 2
  ticks = run[at + 1].time - run[at].time
  proof if at % 2 == 0 { share_is_enough(config, ticks, turn_ticks) }
  ticks * whole_turn / turn_ticks
}

// A dot has 2 ticks at the proper speed, which leaves room for a short sweep in a long turn.
proof fn share_is_enough(config: Config, ticks: Int, turn_ticks: Int) {
  require config.is_workable(), config.is_at_speed(turn_ticks), 8 * ticks >= 7 * config.sweep_ticks
  claim ticks * whole_turn / turn_ticks >= least_share(config)
}

fn turn_around(run: [Pulse], at: Int, faces: Int) -> Int {
  require 0 <= faces <= at, at < run.size - faces

  run[at + faces].time - run[at - faces].time
}

fn FaceTable.level_sum(self, face: Int) -> LevelSum {
  require 0 <= face < @powers.size

  @marks[2 * face].level + @marks[2 * face + 1].level
}

fn FaceTable.dose(self, face: Int, level_sum: LevelSum) -> Dose {
  require 0 <= face < @powers.size

  level_sum * @marks[2 * face].share
}

// The faces' average dose. With a reference level, it's as if they all had that level.
fn FaceTable.find_standard_dose(self, config: Config) -> Dose {
  require @powers.size == config.faces
  claim if config.reference_level is some(reference) {
    result == 2 * reference * @total_share(config.faces) / config.faces * one_level
  }

  var total: i128 = 0
  for face in 0..config.faces {
    invariant if config.reference_level is some(reference) {
      total == 2 * reference * @total_share(face)
    }

    levels = match config.reference_level {
      some(reference) => 2 * Int(reference)
      none => @level_sum(face) / one_level
    }

    total += levels * @marks[2 * face].share
  }

  Int(total / config.faces) * one_level
}

// The power at which a face gives this exposure, or none if that's over the limit.
fn needed_power(
  config: Config,
  dose: Dose,
  standard_dose: Dose,
  exposure: Exposure = normal_exposure,
) -> u16? {
  spec need = need_of(config, dose, standard_dose, exposure)
  claim (result is not none) == (dose > 0 and need <= config.max_power)
  claim if result is some(power) { power == need }
  claim if result is some(power) and config.reference_level is not none and exposure == 100 {
    is_right_power(config.power, power, dose, standard_dose)
  }

  // It's only refused if it's over the limit, to the nearest whole number.
  claim if result is none and dose > 0 and config.max_power > 0 {
    2 * config.power * exposure * standard_dose >= (2 * config.max_power + 1) * 100 * dose
  }

  if dose <= 0 { return none }
  var power = (i128(standard_dose) * config.power * exposure + 50 * i128(dose)) / (100 * i128(dose))

  // A power that follows the light could never rise from 0 by a thousandth.
  if power == 0 and config.power > 0 and config.reference_level is not none { power = 1 }
  if power > config.max_power { none } else { u16(power) }
}

// Returns the face that gave the run's last pulse, which has to be a start pulse. It returns none
// unless the run's last turn fits the table in just one position, and is well off in all others.
pub fn FaceTable.recognize(self, config: Config, run: [Pulse]) -> Int? {
  require run.size > 2 * config.faces, run.size % 2 == 1
  proved require config.is_workable(), @suits(config), is_unbroken(config, run)
  claim if result is some(face) { @is_measured and 0 <= face < config.faces }

  if not @is_measured { return none }
  turn = run[run.size - @marks.size - 1..]
  var found: Int? = none
  for face in 0..@powers.size {
    if not @fits(config, turn, face, slack: 2) { continue }
    if found is not none or not @fits(config, turn, face, slack: 1) { return none }
    found = face
  }

  found
}

// Whether a turn that begins and ends at this face matches the table, within `slack` tolerances.
fn FaceTable.fits(self, config: Config, turn: [Pulse], face: Int, slack: Int) -> Bool {
  proved require turn.size == @marks.size + 1, 0 <= face < @powers.size, 1 <= slack <= 2
  proved require 0 <= turn[@marks.size].time - turn[0].time <= max_sweep_ticks

  turn_ticks = turn[@marks.size].time - turn[0].time
  for at in 0..@marks.size {
    number = (2 * face + at) % @marks.size
    timing_error = turn[at + 1].time - turn[at].time - @ticks_after(number, turn_ticks)
    if timing_error.abs() > slack * config.timing_tolerance { return false }
    if @level_error(number, turn[at]) > slack * config.level_tolerance { return false }
  }

  true
}
