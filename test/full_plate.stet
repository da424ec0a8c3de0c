// Writes plates of 14 by 20 inches at 2,400 dots to the inch, checks that each is good and has its
// exposure and all its strokes, and prints how long the driver took for a row. A sweep comes every
// millisecond.

import ../plate { Config, Driver, Stroke }
import ../simulator { Mirror }

const machine = Config {
  faces: 6,
  turn_ticks: 6_000_000,
  turn_tolerance: 6000,
  sweep_ticks: 700_000,
  timing_tolerance: 12,
  level_tolerance: 200,
  min_level: 15_000,
  max_level: 19_000,
  span: 35_000,
  margin: 700,
  width: 33_600,
  power: 30_000,
  max_power: 40_000,
  reference_level: 17_000,
}

const height = 48_000

// Each row repeats `pattern`. With a reference level, the laser fades by 4% during the plate.
fn write(name: Str, config: Config, exposure: Int, pattern: [u8], strokes_per_row: Int) {
  row = List.filled_by(machine.row_bytes(), at => pattern[at % pattern.size])
  var driver = Driver(config), mirror = Mirror.realistic(config, seed: 1)
  var queue = [Stroke {}; 512], strokes = 0, rows = 0
  driver.begin_plate(height, exposure)
  began = Clock.monotonic()
  while driver.status() is :waiting | :writing {
    while driver.wanted_row() is not none { driver.load_row(row) }
    if config.reference_level is not none {
      for edit face in mirror.faces { face.reflectivity *= 1.0 - 0.04 / F64(height) }
    }

    for pulse in mirror.next_sweep().pulses {
      line = driver.on_pulse(pulse) else continue
      if line.row != rows { panic("row {line.row} came out of order") }
      normal = driver.correction(line.face)?.power else panic("a line came without a table")
      if (100 * Int(line.power) - exposure * normal).abs() > 200 {
        panic("row {line.row} had the wrong exposure")
      }

      rows += 1
      loop {
        count = driver.next_strokes(pulse.time, edit queue)
        if count == 0 { break }
        strokes += count
      }
    }
  }

  took = Clock.monotonic() - began
  driver.end_plate()
  if strokes != height * strokes_per_row { panic("{name} had {strokes} strokes") }
  Console.print(
    "{name}: {(took.float_seconds() * 1e6 / F64(height)).to_fixed(1)} microseconds a row"
  )
}

fn main() {
  steady = Config { ..machine, reference_level: none }
  runs = [("steady", steady, 100), ("fading", machine, 100), ("fading, at 110", machine, 110)]
  for (light, config, exposure) in runs {
    write("solid, {light}", config, exposure, [0xff], strokes_per_row: 1)
    write(
      "150-line tint, {light}",
      config,
      exposure,
      [0x0f, 0xf0],
      strokes_per_row: machine.width / 16,
    )
    write("every other dot, {light}", config, exposure, [0xaa], strokes_per_row: machine.width / 2)
  }
}
