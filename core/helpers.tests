import ./config { Config }
import ./pulse { Pulse }
import ../simulator { Face, Mirror }

// Six faces at 10,000 rpm on a 1 GHz counter, so a dot lasts 20 ticks. The image is a narrow strip
// at the far end of the sweep, where the faces differ most.
pub const small = Config {
  faces: 6,
  turn_ticks: 6_000_000,
  turn_tolerance: 6000,
  sweep_ticks: 700_000,
  timing_tolerance: 24,
  level_tolerance: 200,
  span: 35_000,
  margin: 34_000,
  width: 100,
  power: 30_000,
  max_power: 40_000,
}

// No turn of this pattern looks like another.
pub const unequal: List<Face> = [
  Face { delay: 0.0, stretch: 0.0, reflectivity: 0.90 },
  Face { delay: 120.0, stretch: 60.0, reflectivity: 0.80 },
  Face { delay: -80.0, stretch: -70.0, reflectivity: 0.85 },
  Face { delay: 30.0, stretch: 20.0, reflectivity: 0.95 },
  Face { delay: -140.0, stretch: -30.0, reflectivity: 0.75 },
  Face { delay: 70.0, stretch: 50.0, reflectivity: 0.85 },
]

pub fn pulses_of(edit mirror: Mirror, sweeps: Size) -> List<Pulse> {
  var pulses = List<Pulse>()
  for _ in 0..sweeps { pulses.extend(mirror.next_sweep().pulses) }
  pulses
}
