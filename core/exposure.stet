// How much light a plate is given, as a percent of each face's corrected power.

pub type Exposure = Int where 50 <= it <= 150

pub const normal_exposure = 100

// Whether a power is within 2 of this percent of the normal one. At 100 percent, it's the same.
pub spec fn is_percent_of(power: Int, exposure: Int, normal_power: Int) -> Bool {
  opaque

  (100 * power - exposure * normal_power).abs() <= if exposure == 100 { 0 } else { 200 }
}
