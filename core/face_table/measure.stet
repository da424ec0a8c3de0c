// Fills the table from a survey.

part of face_table

// The first and last half turns of a survey only serve to give the speed.
const measured_turns = survey.turns - 1

// Fills the table from a full survey, which begins and ends at `first_face`. If some face would
// need more power than a new table may give, the table is left unmeasured.
pub fn FaceTable.measure(edit self, config: Config, run: [Pulse], first_face: Size = 0) {
  require @powers.size == config.faces, run.size == survey.turns * @marks.size + 1
  proved require config.is_workable(), @suits(config), is_unbroken(config, run)
  proved require first_face < config.faces, is_well_lit(config, run)
  claim @suits(config)
  claim @measured_at == run[run.size - 1].time
  claim if @is_measured and config.reference_level is not none {
    every power in @powers { 100 * power <= 99 * config.max_power }
  }

  @measured_at = run[run.size - 1].time
  for at in 0..@marks.size {
    invariant every number, mark in @marks {
      if number % 2 == 0 and (number + @marks.size - 2 * first_face) % @marks.size < at {
        mark.share >= least_share(config)
      }
    }

    @marks[(2 * first_face + at) % @marks.size] = average_mark(config, run, at)
  }

  @standard_dose = @find_standard_dose(config)
  @is_measured = false
  for face in 0..config.faces {
    invariant config.reference_level is none or every done in 0..face {
      is_right_power(config.power, @powers[done], @exact_dose(done), @standard_dose)
        and 100 * @powers[done] <= 99 * config.max_power
    }

    @powers[face] = needed_power(config, @dose(face, @level_sum(face)), @standard_dose) else return
    if not has_headroom(config, @powers[face]) { return }
  }

  @is_measured = true
}

// A power that follows the light needs room to rise, or noise alone could spoil a plate.
fn has_headroom(config: Config, power: Int) -> Bool {
  require 0 <= power <= config.max_power

  config.reference_level is none or 100 * power <= 99 * Int(config.max_power)
}

fn average_mark(config: Config, run: [Pulse], number: Int) -> Mark {
  proved require config.is_workable(), is_unbroken(config, run)
  proved require run.size == survey.turns * 2 * config.faces + 1, 0 <= number < 2 * config.faces
  claim if number % 2 == 0 { result.share >= least_share(config) }

  faces = config.faces
  first = if number < faces { number + 2 * faces } else { number }
  var levels = 0, shares = 0
  for turn in 0..measured_turns {
    invariant if number % 2 == 0 { shares >= turn * least_share(config) }

    at = first + turn * 2 * faces
    shares += share_after(config, run, at)
    levels += run[at].level
  }

  Mark {
    level: (levels + measured_turns / 2) / measured_turns * one_level,
    share: shares / measured_turns,
  }
}

// The time from the run's pulse at `at` to the next.
fn share_after(config: Config, run: [Pulse], at: Int) -> Share {
  proved require config.is_workable(), is_unbroken(config, run)
  proved require config.faces <= at, at + 1 + config.faces < run.size
  claim if at % 2 == 0 { result >= least_share(config) }

  faces = config.faces

  // The interval lies inside both of the turns below, so its share is at most a whole turn.
  proof {
    time_goes_on(config, run, at - faces, at)
    time_goes_on(config, run, at + 1 - faces, at)
    time_goes_on(config, run, at + 1, at + faces)
    time_goes_on(config, run, at + 1, at + 1 + faces)
  }

  // Each interval is set against the turns that are centered on its two ends. Against a fixed turn,
  // a mirror that was slowing down would seem to have longer faces toward the end.
  turn_ticks = (turn_around(run, at, faces) + turn_around(run, at + 1, faces)) / 2
  ticks = run[at + 1].time - run[at].time
  proof if at % 2 == 0 { share_is_enough(config, ticks, turn_ticks) }
  ticks * whole_turn / turn_ticks
}

fn turn_around(run: [Pulse], at: Int, faces: Int) -> Int {
  require 0 <= faces <= at, at < run.size - faces

  run[at + faces].time - run[at - faces].time
}

// The faces' average dose. With a reference level, it's as if they all had that level.
fn FaceTable.find_standard_dose(self, config: Config) -> Dose {
  require @powers.size == config.faces
  claim if config.reference_level is some(reference) {
    result == 2 * reference * @total_share(config.faces) / config.faces * one_level
  }

  var total: i128 = 0
  for face in 0..config.faces {
    invariant if config.reference_level is some(reference) {
      total == 2 * reference * @total_share(face)
    }

    levels = match config.reference_level {
      some(reference) => 2 * Int(reference)
      none => @level_sum(face) / one_level
    }

    total += levels * @marks[2 * face].share
  }

  Int(total / config.faces) * one_level
}
