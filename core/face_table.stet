// The correction table: what each face's pulses look like, and how much power it needs.
//
// This file keeps the timing and the levels. The table's other jobs are in face_table/.

must not panic

part face_table/measure, face_table/power, face_table/recognize, proofs/face_table

import ./config { Config }
import ./dot_clock { max_sweep_ticks }
import ./exposure { Exposure, is_percent_of, normal_exposure }
import ./history { is_small_step }
import ./level { Level, followed, one_level }
import ./pulse { Pulse, Time }
import ./survey { is_unbroken, is_well_lit, time_goes_on }

// Times are kept as shares of a turn, so that they hold at any speed.
const whole_turn = 1 << 32

type Share = Int where 0 <= it <= whole_turn

// One of a turn's pulses, and the time from it to the next.
type Mark { level: Level = 0, share: Share = 0 }

pub type FaceTable {
  marks: List<Mark>,
  pub readonly powers: List<u16>,
  // The dose for which `config.power` is right.
  standard_dose: Dose = 0,
  pub readonly is_measured: Bool = false,
  // The time of the last pulse that it was measured from.
  pub readonly measured_at: Time = 0,
} where marks.size == 2 * powers.size
  // Only measuring makes it younger.
  claim every pub method except [measure] { @measured_at == old @measured_at }

pub fn FaceTable.new(config: Config) -> FaceTable {
  claim result.suits(config) and not result.is_measured

  FaceTable {
    marks: List.filled(config.pulses_per_turn(), Mark {}),
    powers: List.filled(config.faces, u16(0)),
  }
}

// No face has too much power, and each one's sweep has a tick for every dot, at any proper speed.
pub spec fn FaceTable.suits(self, config: Config) -> Bool {
  @powers.size == config.faces
    and (every power in @powers { power <= config.max_power })
    and if @is_measured {
      @has_right_powers(config)
        and @has_needed_powers(config)
        and every number, mark in @marks { number % 2 == 1 or mark.share >= least_share(config) }
    } else {
      true
    }
}

// The share of the shortest turn that has a tick for each dot.
spec fn least_share(config: Config) -> Int {
  (config.span * whole_turn).ceil_div(max(config.turn_ticks - config.turn_tolerance, 1))
}

pub spec fn FaceTable.faces(self) -> Int { @powers.size }

// Whether a pulse's level is within the tolerance of the one that the table has for it.
pub spec fn FaceTable.expects(self, config: Config, number: Int, sensed: Int) -> Bool {
  opaque

  level = @marks.get(number)?.level else return false
  (sensed * one_level - level).abs() <= config.level_tolerance * one_level
}

// Whether only the levels and the powers differ. Then the table is no younger, either.
pub spec fn FaceTable.has_timing_of(self, before: FaceTable) -> Bool {
  @is_measured == before.is_measured
    and @measured_at == before.measured_at
    and @standard_dose == before.standard_dose
    and @marks.size == before.marks.size
    and every number, mark in @marks { mark.share == before.marks[number].share }
}

pub spec fn FaceTable.has_light_of(self, before: FaceTable) -> Bool {
  @marks == before.marks and @powers == before.powers
}

pub fn FaceTable.forget(edit self) { @is_measured = false }

// The time from the pulse with this number to the next one.
pub fn FaceTable.ticks_after(self, number: Int, turn_ticks: Int) -> Int {
  require 0 <= number < @marks.size, 0 <= turn_ticks <= max_sweep_ticks
  claim 0 <= result <= turn_ticks

  // It's that pulse's own share of the turn, to the nearest tick.
  claim 2 * (result * whole_turn - @marks[number].share * turn_ticks).abs() <= whole_turn

  (@marks[number].share * turn_ticks + whole_turn / 2) >> 32
}

// How much brighter or dimmer a pulse is than the one with this number should be, rounded up.
pub fn FaceTable.level_error(self, number: Int, pulse: Pulse) -> Int {
  require 0 <= number < @marks.size

  (Int(pulse.level) * one_level - @marks[number].level).abs().ceil_div(one_level)
}
