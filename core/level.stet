// Follows a sensor's level for one face, smoothly enough that the correction makes no stripes.

must not panic

// A followed level is kept in fractions, so that it can move by much less than the sensors' step.
pub const one_level = 1 << 12

pub type Level = Int where 0 <= it <= 0xffff * one_level

// Each pulse closes an eighth of the gap. That takes out three quarters of the noise, and leaves
// the level at most eight turns behind a steady drift.
const smoothing = 8

// A face has two pulses in a turn. If neither moves the sum of its levels by more than this part,
// its power moves by a little under a thousandth.
const slowness = 2048

// Where a level goes after a pulse. `level_sum` is the sum of the face's two levels.
pub fn followed(level: Level, sensed: u16, level_sum: Int) -> Level {
  require level_sum >= 0

  // It moves toward the pulse, never past it, and only by a little.
  claim min(level, sensed * one_level) <= result <= max(level, sensed * one_level)
  claim if level_sum >= 2048 and level != sensed * one_level { result != level }
  claim 2048 * (result - level).abs() <= level_sum

  // The step is rounded up, so that a steady level is reached exactly.
  gap = Int(sensed) * one_level - level
  step = min(gap.abs().ceil_div(smoothing), level_sum / slowness)
  if gap < 0 { level - step } else { level + step }
}
