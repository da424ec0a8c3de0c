// Works out each face's power, and keeps it up with the light.

part of face_table

// The sum of a face's two levels.
type LevelSum = Int where 0 <= it <= 2 * 0xffff * one_level

// The energy that a face gives a dot for each unit of power, on an arbitrary scale. A face gives
// more if it's brighter, and if it sweeps more slowly.
type Dose = Int where 0 <= it <= 2 * 0xffff * one_level * whole_turn

// This is the promise that README.md gives. With a reference level, each face has `power`, times
// the reference level over its own level, times the average sweep over its own sweep.
pub spec fn FaceTable.has_right_powers(self, config: Config) -> Bool {
  opaque

  reference = config.reference_level else return true
  @standard_dose == 2 * reference * @total_share(config.faces) / config.faces * one_level
    and every face, power in @powers {
      is_right_power(config.power, power, @exact_dose(face), @standard_dose)
    }
}

// `power` is the whole number nearest to `setting * standard_dose / dose`, or 1 if that would be 0.
spec fn is_right_power(setting: Int, power: Int, dose: Int, standard_dose: Int) -> Bool {
  opaque

  dose > 0
    and (power == 0) == (setting == 0)
    and 2 * setting * standard_dose < (2 * power + 1) * dose
    and (power == 1 or (2 * power - 1) * dose <= 2 * setting * standard_dose)
}

// The share of a turn that this many of the first faces' sweeps take.
spec fn FaceTable.total_share(self, faces: Int) -> Int {
  range_list(0, faces).sum(face => @marks.get(2 * face)?.share else 0)
}

spec fn FaceTable.exact_dose(self, face: Int) -> Int {
  start = @marks.get(2 * face) else return 0
  end = @marks.get(2 * face + 1) else return 0
  (start.level + end.level) * start.share
}

// Whether no face needs more than `max_power` at this exposure. In ../proofs/face_table.stet,
// `need_keeps_the_promise` shows that a need is the promised power, scaled by the exposure.
pub spec fn FaceTable.can_give(self, config: Config, exposure: Int) -> Bool {
  opaque

  every face in 0..@powers.size { @need(config, face, exposure) <= config.max_power }
}

// Whether nothing has changed but the level of the pulse with this number, by a little, and its
// face's power.
pub spec fn FaceTable.has_followed(self, before: FaceTable, number: Int) -> Bool {
  opaque

  0 <= number < @marks.size
    and @has_timing_of(before)
    and @marks == before.marks.with_item_at(number, @marks[number])
    and @powers == before.powers.with_item_at(number / 2, @powers[number / 2])
    and is_one_pulse_apart(before.exact_dose(number / 2), @exact_dose(number / 2))
}

spec fn is_one_pulse_apart(dose: Int, next_dose: Int) -> Bool {
  opaque

  2048 * (next_dose - dose).abs() <= dose
}

pub fn FaceTable.power(self, face: Int) -> u16 {
  require 0 <= face < @powers.size

  @powers[face]
}

// The face's power on a plate with this exposure, or none if that's more than `max_power`. It's
// worked out from the dose, since scaling a power that's already rounded would magnify its steps.
pub fn FaceTable.power_at(self, config: Config, face: Int, exposure: Exposure) -> u16? {
  require 0 <= face < @powers.size
  proved require @suits(config), @is_measured
  claim (result is none) == (@need(config, face, exposure) > config.max_power)
  claim if result is some(power) {
    power == @need(config, face, exposure) and is_percent_of(power, exposure, @powers[face])
  }

  proof need_is_in_proportion(config, @exact_dose(face), @standard_dose, exposure)
  needed_power(config, @dose(face, @level_sum(face)), @standard_dose, exposure)
}

// Whether every face of a measured table can be given this exposure.
pub fn FaceTable.has_power_for(self, config: Config, exposure: Exposure) -> Bool {
  proved require @suits(config), @is_measured
  claim result == @can_give(config, exposure)

  proof if exposure <= 100 { can_give_less(self, config, exposure) }
  if exposure <= normal_exposure { return true }
  for face in 0..@powers.size {
    if @power_at(config, face, exposure) is none { return false }
  }

  true
}

// Moves the level of the pulse with this number toward one that was accepted, and sets its face's
// power for that. Returns false, and changes nothing, if that would be more than `max_power`,
// either as it is or at this exposure.
pub fn FaceTable.follow(
  edit self,
  config: Config,
  number: Int,
  sensed: u16,
  exposure: Exposure,
) -> Bool {
  require 0 <= number < @marks.size
  proved require @suits(config), @expects(config, number, sensed)
  claim @suits(config) and @expects(config, number, sensed)
  claim if result { @has_followed(old self, number) } else { identical(self, old self) }
  claim if @is_measured and (old self).can_give(config, exposure) { @can_give(config, exposure) }

  // The level does move, unless the power for it would be over the limit, to the nearest number.
  spec was = (old @marks)[number].level
  spec moved = followed(was, sensed, (old self).level_sum(number / 2))
  spec dose = ((old self).level_sum(number / 2) - was + moved) * (old @marks)[number / 2 * 2].share
  claim if result {
    @marks[number].level == moved
  } else {
    dose == 0
      or config.max_power == 0
      or 2 * config.power * max(exposure, 100) * @standard_dose
        >= (2 * config.max_power + 1) * 100 * dose
  }

  face = number / 2
  level = followed(@marks[number].level, sensed, @level_sum(face))
  level_sum = @level_sum(face) - @marks[number].level + level
  next_dose = @dose(face, level_sum)
  if exposure > normal_exposure
      and needed_power(config, next_dose, @standard_dose, exposure) is none {
    return false
  }

  @powers[face] = needed_power(config, next_dose, @standard_dose) else return false
  @marks[number].level = level
  proof if @is_measured and exposure <= 100 { can_give_less(self, config, exposure) }
  true
}

fn FaceTable.level_sum(self, face: Int) -> LevelSum {
  require 0 <= face < @powers.size

  @marks[2 * face].level + @marks[2 * face + 1].level
}

fn FaceTable.dose(self, face: Int, level_sum: LevelSum) -> Dose {
  require 0 <= face < @powers.size

  level_sum * @marks[2 * face].share
}

// The power at which a face gives this exposure, or none if that's over the limit.
fn needed_power(
  config: Config,
  dose: Dose,
  standard_dose: Dose,
  exposure: Exposure = normal_exposure,
) -> u16? {
  spec need = need_of(config, dose, standard_dose, exposure)
  claim (result is not none) == (dose > 0 and need <= config.max_power)
  claim if result is some(power) { power == need }
  claim if result is some(power) and config.reference_level is not none and exposure == 100 {
    is_right_power(config.power, power, dose, standard_dose)
  }

  // It's only refused if it's over the limit, to the nearest whole number.
  claim if result is none and dose > 0 and config.max_power > 0 {
    2 * config.power * exposure * standard_dose >= (2 * config.max_power + 1) * 100 * dose
  }

  if dose <= 0 { return none }
  var power = (i128(standard_dose) * config.power * exposure + 50 * i128(dose)) / (100 * i128(dose))

  // A power that follows the light could never rise from 0 by a thousandth.
  if power == 0 and config.power > 0 and config.reference_level is not none { power = 1 }
  if power > config.max_power { none } else { u16(power) }
}
