// Writes the same tint twice with one flawed mirror, without the driver and with it, and saves the
// two plates side by side as tint.bmp. Then it writes a tint while the light drifts, without a
// reference level and with one, and saves those as drift.bmp.

import io
import math { tau }
import ../plate { Config, Driver, Line, Stroke }
import ../simulator { Mirror, Trace }
import ./picture

// Six faces at 10,000 rpm, timed at 1 GHz. The image is a patch near the end of the sweep.
const machine = Config {
  faces: 6,
  turn_ticks: 6_000_000,
  turn_tolerance: 6000,
  sweep_ticks: 700_000,
  timing_tolerance: 12,
  level_tolerance: 200,
  span: 35_000,
  margin: 34_000,
  width: 240,
  power: 30_000,
  max_power: 40_000,
}

const height = 240

// A round halftone screen at 45 degrees, which gets darker downward, and then a solid bar.
fn is_inked(x: Int, y: Int) -> Bool {
  if x >= 190 { return 200 <= x < 230 }
  spot = (tau * F64(x + y) / 20.0).cos() + (tau * F64(x - y) / 20.0).cos()
  spot > 1.3 - 2.2 * F64(y) / F64(height)
}

fn bitmap_row(y: Int) -> List<u8> {
  var row = List.filled(machine.row_bytes(), u8(0))
  for x in 0..machine.width {
    if is_inked(x, y) { row[x / 8] |= u8(0x80) >> (x % 8) }
  }

  row
}

fn write_with_driver(edit mirror: Mirror) -> List<Trace> {
  var driver = Driver(machine), traces = List<Trace>(), lock = driver.lock()
  driver.begin_plate(height)
  while driver.status() is :waiting | :writing {
    while driver.wanted_row() is some(y) { driver.load_row(bitmap_row(y)) }

    // One pulse is missed in every 25 rows.
    var sweep = mirror.next_sweep()
    if traces.size % 25 == 24 { _ = sweep.pulses.remove(traces.size % 2) }
    traces.append(mirror.play(sweep, edit driver))

    if driver.lock() != lock { Console.print("sweep {sweep.number}: {driver.lock()}") }
    lock = driver.lock()
  }

  driver.end_plate()
  for face in 0..machine.faces {
    correction = driver.correction(face) else panic("a good plate had a table")
    Console.print("face {face}: {correction.sweep_ticks} ticks, power {correction.power}")
  }

  traces
}

// Starts each row at its pulse, with the same dot clock and power for every face.
fn write_without_driver(edit mirror: Mirror) -> List<Trace> {
  dot_ticks = machine.sweep_ticks / machine.span
  var traces = List<Trace>()
  for y in 0..height {
    sweep = mirror.next_sweep()
    var strokes = List<Stroke>()
    for x in 0..machine.width {
      on = (machine.margin + x) * dot_ticks
      if is_inked(x, y) {
        strokes.push(Stroke { on: u32(on), off: u32(on + dot_ticks) })
      }
    }

    line = Line { row: y, face: 0, start: sweep.pulses[0].time, power: machine.power }
    traces.push(mirror.burn(sweep, line, strokes))
  }

  traces
}

// A drifting plate has each of the bitmap's rows this many times, and the picture shows one of
// them. It's one more than a turn, so the picture's rows still go from face to face.
const repeats = 7

// Over the plate, the laser fades by about 4%, and one face by about 8% in all.
fn write_while_drifting(reference_level: u16?) -> List<Trace> {
  // The tolerance is wide, or the plate without a reference level would just be spoiled.
  config = Config { ..machine, level_tolerance: 2000, reference_level }
  var driver = Driver(config), mirror = Mirror.realistic(config, seed: 7), traces = List<Trace>()
  driver.begin_plate(repeats * height)
  while driver.status() is :waiting | :writing {
    while driver.wanted_row() is some(y) { driver.load_row(bitmap_row(y / repeats)) }
    traces.append(mirror.play(mirror.next_sweep(), edit driver))
    if driver.status() is :writing {
      for number, edit face in mirror.faces {
        fading = if number == 2 { 0.08 } else { 0.04 }
        face.reflectivity *= 1.0 - fading / F64(repeats * height)
      }
    }
  }

  driver.end_plate()
  traces
}

fn squeezed(traces: [Trace]) -> List<Trace> {
  traces.filter(trace => trace.line.row % repeats == 0)
}

// Every row has the solid bar, whose right edge should be at dot 230.
fn describe(traces: [Trace]) -> Text {
  var least = F64.infinity(), most = 0.0, error = 0.0
  for trace in traces {
    least = min(least, trace.energy)
    most = max(most, trace.energy)
    error = max(error, (trace.marks[trace.marks.size - 1].to - 230.0).abs())
  }

  ripple = 100.0 * (most / least - 1.0)
  "energy varies by {ripple.to_fixed(2)}%, and edges are up to {error.to_fixed(2)} dots out"
}

fn main() {
  var mirror = Mirror.realistic(machine, seed: 7)
  corrected = write_with_driver(edit mirror)
  plain = write_without_driver(edit mirror)
  Console.print("without the driver (left): {describe(plain)}")
  Console.print("with the driver (right): {describe(corrected)}")
  io.save("tint.bmp", picture.side_by_side(plain, corrected, machine.width))
  Console.print("saved tint.bmp")

  faded = write_while_drifting(reference_level: none)
  held = write_while_drifting(reference_level: 17_600)  // This mirror's average, at first.
  Console.print("drifting light, without reference_level (left): {describe(faded)}")
  Console.print("drifting light, with reference_level (right): {describe(held)}")
  io.save("drift.bmp", picture.side_by_side(squeezed(faded), squeezed(held), machine.width))
  Console.print("saved drift.bmp")
}
