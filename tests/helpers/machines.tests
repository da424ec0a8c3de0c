// The machines that the plate tests run on, and values for their faces.

import ../../core/helpers { small }
import ../../plate { Config }

// The machine of README.md's example.
pub const readme_machine = Config {
  ..small,
  timing_tolerance: 12,
  min_level: 15_000,
  max_level: 19_000,
  margin: 700,
  width: 33_600,
  reference_level: 17_000,
}

pub const no_reference_machine = Config { ..readme_machine, reference_level: none }

// Its range leaves room for a plate to start on these levels.
pub const wide_machine = Config { ..readme_machine, min_level: 14_000, max_level: 20_000 }

pub const weak_machine = Config { ..readme_machine, max_power: 31_000 }

pub const slow_counter_machine = Config {
  ..readme_machine,
  turn_ticks: 750_000,
  turn_tolerance: 750,
  sweep_ticks: 87_500,
  timing_tolerance: 4,
}

// README's machine, with this many faces that each take as long as one of its own.
pub fn machine_with(faces: Int, turn_tolerance: Int) -> Config {
  Config { ..readme_machine, faces, turn_ticks: faces * 1_000_000, turn_tolerance }
}

pub const six_levels = [17_000, 16_000, 15_000, 18_000, 19_000, 17_000]

pub const six_powers = [30_000, 31_875, 34_000, 28_333, 26_842, 30_000]

pub type FacePick = Int where 0 <= it < 6

pub type FaceCount = Int where 1 <= it <= 16
