// Why two pulses move a face's power by at most a thousandth.

part of face_table

// Whether this was the face's power at most one of its pulses ago.
pub spec fn FaceTable.just_had(self, config: Config, face: Int, power: Int) -> Bool {
  opaque

  0 <= face < @powers.size
    and (power == @powers[face] or any dose: Int {
      config.reference_level is not none
        and is_right_power(config.power, power, dose, @standard_dose)
        and is_one_pulse_apart(dose, @exact_dose(face))
    })
}

// What a pulse that's followed, or one that changes nothing, does to an earlier power of a face.
pub proof fn pulse_is_gentle(
  config: Config,
  before: FaceTable,
  after: FaceTable,
  number: Int,
  face: Int,
  power: Int,
) {
  require before.suits(config), after.suits(config), before.is_measured, 0 <= face < config.faces
  require identical(after, before)
    or (config.reference_level is not none and after.has_followed(before, number))
  claim if power == before.powers[face] { after.just_had(config, face, power) }
  claim if before.just_had(config, face, power) {
    is_small_step(power, after.powers[face])
      and (face == number / 2 or after.just_had(config, face, power))
  }

  if config.reference_level is none { return }
  (middle, last) = (before.exact_dose(face), after.exact_dose(face))
  prove is_right_power(config.power, before.powers[face], middle, before.standard_dose)
  prove every first: Int {
    if is_right_power(config.power, power, first, before.standard_dose)
        and is_one_pulse_apart(first, middle) {
      is_small_step(power, after.powers[face])
    }
  } by {
    two_pulses_are_gentle(
      config.power,
      before.standard_dose,
      first,
      middle,
      last,
      power,
      after.powers[face],
    )
  }
}

// Two steps of a 2,048th leave the doses within a 1,024th of each other, whichever way they go.
proof fn two_pulses_are_gentle(
  setting: Int,
  standard_dose: Int,
  first: Int,
  middle: Int,
  last: Int,
  first_power: Int,
  last_power: Int,
) {
  require setting >= 0, standard_dose >= 0
  require is_one_pulse_apart(first, middle), is_one_pulse_apart(middle, last)
  require is_right_power(setting, first_power, first, standard_dose)
  require is_right_power(setting, last_power, last, standard_dose)
  claim is_small_step(first_power, last_power)

  rise_is_small(setting, standard_dose, first, last, first_power, last_power)
  rise_is_small(setting, standard_dose, last, first, last_power, first_power)
}

proof fn rise_is_small(
  setting: Int,
  standard_dose: Int,
  dose: Int,
  next_dose: Int,
  power: Int,
  next_power: Int,
) {
  require setting >= 0, standard_dose >= 0, 1023 * dose <= 1024 * next_dose
  require is_right_power(setting, power, dose, standard_dose)
  require is_right_power(setting, next_power, next_dose, standard_dose)
  claim power >= 0 and 1000 * (next_power - power - 1) < power

  if next_power <= 1 { return }

  // Both powers are the same energy over their doses, give or take a half.
  prove (2 * next_power - 1) * next_dose < (2 * power + 1) * dose
}
