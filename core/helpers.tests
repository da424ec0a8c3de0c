import ./config { Config }

// Six faces at 10,000 rpm on a 1 GHz counter, so a dot lasts 20 ticks. The image is a narrow strip
// at the far end of the sweep, where the faces differ most.
pub const small = Config {
  faces: 6,
  turn_ticks: 6_000_000,
  turn_tolerance: 6000,
  sweep_ticks: 700_000,
  timing_tolerance: 24,
  level_tolerance: 200,
  span: 35_000,
  margin: 34_000,
  width: 100,
  power: 30_000,
  max_power: 40_000,
}
