// Why a face's power is in proportion to the exposure, two pulses move it by at most a thousandth,
// and its sweep has a tick for each dot.

part of face_table

// This is a step of the proof, and `has_right_powers` is the promise. It ties the table's powers to
// the formula that a line's power comes from, with a reference level or without, so that the lemmas
// below can compare one exposure with another.
spec fn FaceTable.has_needed_powers(self, config: Config) -> Bool {
  opaque

  every face, power in @powers { @exact_dose(face) > 0 and power == @need(config, face, 100) }
}

// The power that a face needs at this exposure, whether or not the laser has that much.
pub spec fn FaceTable.need(self, config: Config, face: Int, exposure: Int) -> Int {
  need_of(config, @exact_dose(face), @standard_dose, exposure)
}

// The formula of `needed_power`, with no limit on its numbers.
spec fn need_of(config: Config, dose: Int, standard_dose: Int, exposure: Int) -> Int {
  opaque

  if dose <= 0 { return 0 }
  nearest = (standard_dose * config.power * exposure + 50 * dose) / (100 * dose)
  if config.power > 0 and config.reference_level is not none { max(nearest, 1) } else { nearest }
}

// An exposure is like another setting of `power`, in hundredths.
proof fn need_keeps_the_promise(config: Config, dose: Int, standard_dose: Int, exposure: Exposure) {
  require config.reference_level is not none, dose > 0, standard_dose >= 0

  spec need = need_of(config, dose, standard_dose, exposure)
  claim is_right_power(Int(config.power) * exposure, need, 100 * dose, standard_dose)
}

proof fn need_is_in_proportion(config: Config, dose: Int, standard_dose: Int, exposure: Exposure) {
  require dose > 0, standard_dose >= 0

  spec need = need_of(config, dose, standard_dose, exposure)
  spec normal = need_of(config, dose, standard_dose, 100)
  claim is_percent_of(need, exposure, normal)
  claim if exposure <= 100 { need <= normal }

  energy = standard_dose * config.power
  nearest = (energy * exposure + 50 * dose) / (100 * dose)
  nearest_normal = (energy * 100 + 50 * dose) / (100 * dose)
  roundings_add_up(energy, dose, exposure, nearest, nearest_normal)
}

// Both powers are rounded by a half at most, and an exposure scales just one of those halves.
proof fn roundings_add_up(energy: Int, dose: Int, exposure: Exposure, power: Int, normal: Int) {
  require dose > 0, (100 * power * dose - energy * exposure).abs() <= 50 * dose
  require 2 * (normal * dose - energy).abs() <= dose
  claim (100 * power - exposure * normal).abs() <= 125

  error = normal * dose - energy
  prove -75 * dose <= exposure * error <= 75 * dose
}

proof fn can_give_less(table: FaceTable, config: Config, exposure: Exposure) {
  require table.suits(config), table.is_measured, exposure <= 100
  claim table.can_give(config, exposure)

  prove every face in 0..table.powers.size {
    table.need(config, face, exposure) <= config.max_power
  } by {
    need_is_in_proportion(config, table.exact_dose(face), table.standard_dose, exposure)
  }
}

// Whether this was the face's power at this exposure, at most one of its pulses ago.
pub spec fn FaceTable.just_had(self, config: Config, face: Int, exposure: Int, power: Int) -> Bool {
  opaque

  0 <= face < @powers.size
    and (power == @need(config, face, exposure) or any dose: Int {
      config.reference_level is not none
        and dose > 0
        and power == need_of(config, dose, @standard_dose, exposure)
        and is_one_pulse_apart(dose, @exact_dose(face))
    })
}

// What a pulse that's followed, or one that changes nothing, does to an earlier power of a face.
pub proof fn pulse_is_gentle(
  config: Config,
  before: FaceTable,
  after: FaceTable,
  number: Int,
  face: Int,
  exposure: Exposure,
  power: Int,
) {
  require before.suits(config), after.suits(config), before.is_measured, 0 <= face < config.faces
  require identical(after, before)
    or (config.reference_level is not none and after.has_followed(before, number))
  claim if power == before.need(config, face, exposure) {
    after.just_had(config, face, exposure, power)
  }

  claim if before.just_had(config, face, exposure, power) {
    is_small_step(power, after.need(config, face, exposure))
      and (face == number / 2 or after.just_had(config, face, exposure, power))
  }

  if config.reference_level is none { return }
  (middle, last) = (before.exact_dose(face), after.exact_dose(face))
  prove is_one_pulse_apart(middle, middle) and is_one_pulse_apart(middle, last)
  prove every first: Int {
    if first > 0 and is_one_pulse_apart(first, middle) {
      is_small_step(
        need_of(config, first, before.standard_dose, exposure),
        after.need(config, face, exposure),
      )
    }
  } by {
    need_moves_gently(config, before.standard_dose, exposure, first, middle, last)
  }
}

proof fn need_moves_gently(
  config: Config,
  standard_dose: Int,
  exposure: Exposure,
  first: Int,
  middle: Int,
  last: Int,
) {
  require config.reference_level is not none, standard_dose >= 0, first > 0, last > 0
  require is_one_pulse_apart(first, middle), is_one_pulse_apart(middle, last)

  spec first_power = need_of(config, first, standard_dose, exposure)
  spec last_power = need_of(config, last, standard_dose, exposure)
  claim is_small_step(first_power, last_power)

  // These let the promise's own terms stand in for the formula.
  need_keeps_the_promise(config, first, standard_dose, exposure)
  need_keeps_the_promise(config, last, standard_dose, exposure)
  two_pulses_are_gentle(
    Int(config.power) * exposure,
    standard_dose,
    100 * first,
    100 * middle,
    100 * last,
    first_power,
    last_power,
  )
}

// Two steps of a 2,048th leave the doses within a 1,024th of each other, whichever way they go.
proof fn two_pulses_are_gentle(
  setting: Int,
  standard_dose: Int,
  first: Int,
  middle: Int,
  last: Int,
  first_power: Int,
  last_power: Int,
) {
  require setting >= 0, standard_dose >= 0
  require is_one_pulse_apart(first, middle), is_one_pulse_apart(middle, last)
  require is_right_power(setting, first_power, first, standard_dose)
  require is_right_power(setting, last_power, last, standard_dose)
  claim is_small_step(first_power, last_power)

  rise_is_small(setting, standard_dose, first, last, first_power, last_power)
  rise_is_small(setting, standard_dose, last, first, last_power, first_power)
}

proof fn rise_is_small(
  setting: Int,
  standard_dose: Int,
  dose: Int,
  next_dose: Int,
  power: Int,
  next_power: Int,
) {
  require setting >= 0, standard_dose >= 0, 1023 * dose <= 1024 * next_dose
  require is_right_power(setting, power, dose, standard_dose)
  require is_right_power(setting, next_power, next_dose, standard_dose)
  claim power >= 0 and 1000 * (next_power - power - 1) < power

  if next_power <= 1 { return }

  // Both powers are the same energy over their doses, give or take a half.
  prove (2 * next_power - 1) * next_dose < (2 * power + 1) * dose
}

pub proof fn sweep_has_room(table: FaceTable, config: Config, face: Int, turn_ticks: Int) {
  require config.is_workable(), table.suits(config), table.is_measured
  require 0 <= face < config.faces, config.is_at_speed(turn_ticks)
  claim table.ticks_after(2 * face, turn_ticks) >= config.span
}

// A dot has 2 ticks at the proper speed, which leaves room for a short sweep in a long turn.
proof fn share_is_enough(config: Config, ticks: Int, turn_ticks: Int) {
  require config.is_workable(), config.is_at_speed(turn_ticks), 8 * ticks >= 7 * config.sweep_ticks
  claim ticks * whole_turn / turn_ticks >= least_share(config)
}
