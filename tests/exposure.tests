// Every line has the exposure that was chosen for its own plate (rule 12 of NOTES.md).

import ../core/helpers { small }
import ../plate { Config, Sensor, Spoiled }
import ./helpers/machines {
  no_reference_machine, readme_machine, six_levels, six_powers, weak_machine, wide_machine,
}
import ./helpers/rig { Rig }

// Writes the rest of the plate, which is good, and has these powers to within README's 2.
fn Rig.expect_written(edit self, powers: [Int]) {
  @run()
  @expect_good()
  @expect_powers(powers, most_error: 2)
}

test "each line gets the plate's percent of its face's power, and the corrections don't change" {
  var rig = Rig.with_equal_sweeps(60, wide_machine)
  for face, level in six_levels { rig.set_level(face, level) }
  rig.discard_plate()
  rig.begin_plate(exposure: 110)
  rig.run(rows: 30)
  rig.expect_corrections(six_powers)
  rig.expect_written([33_000, 35_063, 37_400, 31_167, 29_526, 33_000])
}

test "one driver writes the same rows at four exposures, and never waits for the lock again" {
  var rig = Rig.with_equal_sweeps(12)
  rig.discard_plate()
  rig.turn(12)
  plates: List<(Int?, Int)> = [(80, 24_000), (90, 27_000), (120, 36_000), (none, 30_000)]
  for (exposure, power) in plates {
    for _ in 0..30 * 6 {
      rig.step()
      expect rig.driver.lock() == :locked
    }

    if exposure is some(percent) { rig.begin_plate(percent) } else { rig.driver.begin_plate(12) }
    for row in 0..12 {
      rig.step()
      expect rig.driver.lock() == :locked and rig.traces.size == row + 1
    }

    rig.expect_written([power; 6])
    rig.discard_plate()
  }
}

test "an exposure can be chosen without a reference level" {
  var rig = Rig.with_equal_sweeps(60, no_reference_machine)
  for face in 0..6 { rig.set_level(face, [16_000, 18_000][face % 2]) }
  rig.discard_plate()
  rig.begin_plate(exposure: 80)
  rig.expect_written([25_500, 22_667, 25_500, 22_667, 25_500, 22_667])
  rig.discard_plate()
  rig.begin_plate()
  rig.expect_written([31_875, 28_333, 31_875, 28_333, 31_875, 28_333])
}

test "the chosen exposure is held as the light drifts" {
  var rig = Rig.with_sensor_noise(3000)
  rig.run(rows: 1)
  rig.discard_plate()
  rig.begin_plate(exposure: 90)
  rig.run(rows: 1)
  rig.run_drifting([-2.0; 6])
  expect rig.driver.status() == :good and rig.traces.size == 3000
  rig.expect_smooth()
  for trace in rig.traces { expect (trace.energy / 0.765 - 1.0).abs() < 0.003 }
}

test "a line whose start pulse is missed has the plate's exposure too" {
  var rig = Rig.with_equal_sweeps(60)
  rig.discard_plate()
  rig.begin_plate(exposure: 120)
  rig.run(rows: 20)
  rig.step([Sensor.start])
  rig.expect_written([36_000; 6])
}

test "an exposure doesn't outlast a plate that's spoiled, or ended before any line" {
  var rig = Rig.with_equal_sweeps(60)
  rig.discard_plate()
  rig.begin_plate(exposure: 70)
  rig.run(rows: 9)
  for _ in 0..2 { rig.play(rig.mirror.next_sweep()) }
  rig.expect_powers([21_000; 6], most_error: 2)
  expect rig.driver.end_plate() fails Spoiled { row: 10, cause: :row_late }
  rig.discard_plate()
  rig.begin_plate(exposure: 60)
  rig.discard_plate()
  rig.driver.begin_plate(60)
  rig.expect_written([30_000; 6])
}

test "an exposure may be from 50 to 150" {
  var rig = Rig.with_equal_sweeps(12, Config { ..readme_machine, power: 20_000 })
  for (exposure, power) in [(50, 10_000), (150, 30_000)] {
    rig.discard_plate()
    rig.begin_plate(exposure: exposure)
    rig.expect_written([power; 6])
  }

  rig.discard_plate()
  for exposure in [49, 151, 0, -100, Int.min_value(), Int.max_value()] {
    expect rig.driver.begin_plate(12, exposure) fails :exposure_out_of_range
    expect rig.driver.status() == :no_plate
  }
}

test "a refused plate doesn't change the exposure of the one that's being written" {
  var rig = Rig.with_equal_sweeps(60)
  rig.discard_plate()
  rig.begin_plate(exposure: 120)
  rig.run(rows: 10)
  expect rig.driver.begin_plate(60, exposure: each(80, 49)) fails :plate_not_ended
  rig.expect_written([36_000; 6])
}

test "a plate waits while one face lacks the power for its exposure, and the next isn't held up" {
  var rig =
    Rig.with_equal_sweeps(12, each(wide_machine, Config { ..wide_machine, reference_level: none }))
  for face, level in six_levels { rig.set_level(face, level) }
  if each(false, true) { rig.run() }
  rig.discard_plate()
  rig.begin_plate(exposure: 118)
  rig.expect_kept_waiting(:face_too_dim)
  rig.step([Sensor.start])
  expect rig.driver.end_plate() fails Spoiled { row: 0, cause: :stopped }
  expect rig.driver.lock() == :locked
  rig.discard_plate()
  rig.begin_plate(exposure: 117)
  rig.step()
  expect rig.traces.size == 1
  rig.expect_written([35_100, 37_294, 39_780, 33_150, 31_405, 35_100])
}

test "an exposure may take all of the laser's power, and no more" {
  (max_power, is_written) = each((36_000, true), (35_999, false))
  machine = Config { ..each(readme_machine, no_reference_machine), max_power: u16(max_power) }
  var rig = Rig.with_equal_sweeps(12, machine)
  rig.discard_plate()
  rig.begin_plate(exposure: 120)
  if is_written { rig.expect_written([36_000; 6]) } else { rig.expect_kept_waiting(:face_too_dim) }
}

test "a plate that waits for power is written once there's more light" {
  var rig = Rig.with_equal_sweeps(12)
  rig.discard_plate()
  rig.begin_plate(exposure: 140)
  rig.expect_kept_waiting(:face_too_dim)
  rig.set_levels(18_000)
  rig.expect_written([39_667; 6])
}

test "a low exposure doesn't let a face be used that's too dim" {
  var rig = Rig.with_equal_sweeps(12, weak_machine)
  rig.set_level(2, 16_000)
  rig.discard_plate()
  rig.begin_plate(exposure: 50)
  rig.expect_kept_waiting(:face_too_dim)
}

test "a face that runs out of power for the exposure spoils that plate, and not the next" {
  var rig = Rig.with_equal_sweeps(6000, Config { ..readme_machine, width: 64 })
  rig.discard_plate()
  rig.begin_plate(exposure: 130)

  // At 16,575, the face needs 40,000. The followed level is about eight turns behind.
  expect 16_560 <= rig.fade_face_from(17_000) <= 16_575
  rig.expect_loss(:out_of_power)
  rig.expect_order()
  rig.expect_smooth()
  rig.set_level(2, 16_000)
  rig.rows.truncate(12)
  rig.discard_plate()
  rig.begin_plate()
  rig.expect_written([30_000, 30_000, 31_875, 30_000, 30_000, 30_000])
}

// Scaling a rounded power by 150 percent would make its step from 600 to 601 one from 900 to 902.
test "at any exposure, a power moves by a thousandth at most, rounded up" {
  machine = Config { ..small, power: each(1, 3, 590, 1980), reference_level: 17_000 }
  var rig = Rig.with_equal_sweeps(300, machine)
  rig.discard_plate()
  rig.begin_plate(exposure: each(50, 77, 101, 133, 150))
  rig.run(rows: 1)
  rig.run_drifting([each(-15.0, 15.0); 6])
  expect rig.driver.status() == :good and rig.traces.all(trace => trace.line.power > 0)
  rig.expect_smooth()
}
