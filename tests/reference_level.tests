// With a reference level, each face's power follows its own light, gently and within the laser's
// limit (rules 7, 9 and 11 of NOTES.md).

import ../core/helpers { small }
import ../plate { Config, Sensor, Spoiled }
import ../simulator { full_level }
import ./helpers/machines {
  FacePick, no_reference_machine, readme_machine, six_levels, six_powers, weak_machine,
  wide_machine,
}
import ./helpers/rig { Rig, add_stray }

type Rate = Int where -20 <= it <= 20

type Upset =
  | laser_drifts(Rate)
  | face_drifts(FacePick, Rate)
  | face_jumps(FacePick, i8)
  | sensor_jumps(Sensor, i8)
  | miss(Sensor)
  | stray(Sensor)

type Upsets = List<(Upset, u8)> where it.size <= 12

fn Rig.powers(self) -> List<u16?> {
  List.filled_by(@mirror.faces.size, face => @driver.correction(face)?.power)
}

test "each face gets the power for its own level, against the reference" {
  var rig = Rig.with_equal_sweeps(12, wide_machine)
  for face, level in six_levels { rig.set_level(face, level) }
  rig.run()
  rig.expect_good(most_ripple: 0.0001)
  rig.expect_powers(six_powers)
  rig.expect_corrections(six_powers)
}

test "a longer sweep gets less power, and a change of speed isn't made up" {
  var rig = Rig.with_equal_sweeps(12)
  rig.mirror.faces[1].stretch = 700.0
  rig.mirror.faces[4].stretch = -700.0
  rig.mirror.speed = each(1.0, 0.9995, 1.0005)
  rig.mirror.target_speed = rig.mirror.speed
  rig.run()
  rig.expect_good(most_ripple: 0.0001)
  powers = [30_000, 29_970, 30_000, 30_000, 30_030, 30_000]
  rig.expect_powers(powers)
  rig.expect_corrections(powers)
}

test "a face's level is the mean of its two sensors' levels" {
  var rig = Rig.with_equal_sweeps(600)
  rig.sensor_bias = [-1000, 1000]
  rig.run()
  rig.expect_good()
  rig.expect_powers([30_000; 6])
  rig.expect_corrections([30_000; 6])
}

test "light that's lost between plates is made up, if there's a reference level" {
  (machine, power, share) = each((readme_machine, 33_333, 1.0), (no_reference_machine, 30_000, 0.9))
  var rig = Rig.with_equal_sweeps(12, machine)
  rig.run()
  rig.expect_good()
  energy = rig.traces[0].energy
  rig.end_good_plate()
  rig.set_levels(15_300)
  rig.turn(30)
  rig.driver.begin_plate(12)
  rig.run()
  rig.expect_good()
  rig.expect_powers([power; 6])
  rig.expect_corrections([power; 6])
  for trace in rig.traces { expect (trace.energy / energy - share).abs() < 0.0001 }
}

test "a laser and a face that fade through a whole plate are made up, given a reference level" {
  machine = each(readme_machine, no_reference_machine)
  var rig = Rig.with_sensor_noise(48_000, machine)
  rig.run(rows: 1)
  rig.run_drifting([5.0, 5.0, 8.0, 5.0, 5.0, 5.0].map(percent => -170.0 * percent / 8000.0))
  if machine.reference_level is none {
    rig.expect_loss(:level_changed)
  } else {
    rig.expect_held(0.002)
  }
}

test "a drift of two levels a turn is made up, in either direction" {
  var rig = Rig.with_sensor_noise(3000)
  rig.run(rows: 1)
  rig.run_drifting([each(-2.0, 2.0); 6])
  rig.expect_held(0.003)
}

test "a drift that outruns the following spoils the plate" {
  var rig = Rig.with_sensor_noise(600)
  rig.run(rows: 1)
  (rate, is_followed) = each((14.0, true), (25.0, false))
  rig.run_drifting([each(-rate, rate); 6])
  if is_followed { rig.expect_held(0.01) } else { rig.expect_loss(:level_changed) }
}

test "a small jump is made up gently, by that face alone" {
  (level_tolerance, height, level, power) =
    each((200, 900, 16_850, 30_267), (200, 900, 16_800, 30_357), (2000, 3000, 15_300, 33_333))
  var rig = Rig.with_equal_sweeps(height, Config {
    ..readme_machine,
    level_tolerance: u16(level_tolerance),
  })

  rig.run(rows: 1)
  face = each(0, 1)
  rig.set_level(face, level)
  rig.run()
  expect rig.driver.status() == :good
  rig.expect_smooth()
  expect rig.traces.last_where(trace => trace.face == face)?.line.power == u16(power)
  expect rig.traces.all(trace => trace.face == face or trace.line.power == 30_000)
}

test "a jump beyond the tolerance still spoils the plate" {
  var rig = Rig.with_equal_sweeps(900)
  rig.run(rows: 1)
  rig.set_level(each(0, 1), each(16_799, 17_201))
  rig.run()
  rig.expect_loss(:level_changed)
}

test "the least powers move by a thousandth at most, rounded up" {
  var rig =
    Rig.with_equal_sweeps(600, Config { ..small, power: each(0, 1, 3), reference_level: 8400 })
  rig.run(rows: 1)
  rig.run_drifting([-5.0; 6])
  expect rig.driver.status() == :good
  rig.expect_smooth()
  expect rig.traces.all(trace => (trace.line.power == 0) == (rig.mirror.config.power == 0))
}

test "missed and stray pulses move no power" {
  var rig = Rig.with_equal_sweeps(600, wide_machine)
  for face, level in six_levels { rig.set_level(face, level) }
  rig.run(rows: 100)
  rig.step([Sensor.start])
  rig.run(rows: 150)
  rig.step([Sensor.end])
  rig.run(rows: 200)
  rig.step_with_stray(:start, level: 65_535)
  rig.run()
  rig.expect_good()
  rig.expect_powers(six_powers)
  rig.expect_corrections(six_powers)
}

// This shares none of the driver's arithmetic. It judges each line by that sweep's own pulses.
test "however the light drifts, a line's energy is within the tolerance, or the plate is spoiled" (
  upsets: Upsets,
  is_weak: Bool,
) {
  machine = Config { ..if is_weak { weak_machine } else { readme_machine }, width: 64 }
  var rig = Rig.with_unequal_sweeps(1 + upsets.sum(((_, sweeps)) => 1 + Int(sweeps)), machine)
  var rates = [0.0; 6]
  rig.run(rows: 1)
  for (upset, sweeps) in upsets {
    match upset {
      :laser_drifts(rate) => rates = [F64(rate); 6]
      :face_drifts(face, rate) => rates[face] = F64(rate)
      :face_jumps(face, by) => rig.mirror.faces[face].reflectivity += 2.0 * F64(by) / full_level
      :sensor_jumps(sensor, by) => rig.sensor_bias[Int(sensor)] += 2 * Int(by)
      :miss(_) | :stray(_) => {}
    }

    for at in 0..=Int(sweeps) {
      if not rig.is_busy() { break }
      for number, edit face in rig.mirror.faces {
        face.reflectivity += rates[number] / 6.0 / full_level
      }

      var sweep = rig.next_sweep()
      level = F64(sweep.pulses.sum(pulse => Int(pulse.level))) / 2.0
      is_missed = at == 0 and upset is :miss(_)
      if at == 0 and upset is :miss(sensor) { _ = sweep.pulses.remove(Int(sensor)) }
      if at == 0 and upset is :stray(sensor) { add_stray(edit sweep, sensor, level: 0) }
      before = rig.powers()
      rig.play(sweep)
      if rig.driver.status() is :spoiled(_) { break }
      line = rig.traces[rig.traces.size - 1].line
      for face, power in rig.powers() { expect face == line.face or power == before[face] }

      // The level for which the line's power would be right. The sweeps average 700,005 ticks.
      set_for = 30_000.0 * 17_000.0 / F64(line.power) * 700_005.0 / (sweep.end - sweep.start)
      expect is_missed or (set_for - level).abs() < 200.5
    }
  }

  // If the last end pulse was missed, the verdict comes with the next sweep.
  rig.step()
  expect not rig.is_busy()
  rig.expect_order()
  rig.expect_smooth()
}

test "a new table has to leave a hundredth of the power in hand" {
  (machine, level, is_used) = each(
    (weak_machine, 16_620, true),
    (weak_machine, 16_615, false),
    (Config { ..weak_machine, power: 30_690 }, 17_000, true),
    (Config { ..weak_machine, power: 30_691 }, 17_000, false),
    (Config { ..weak_machine, power: 31_000, reference_level: none }, 17_000, true),
  )

  var rig = Rig.with_equal_sweeps(12, machine)
  rig.set_level(each(0, 5), level)
  if is_used {
    rig.run()
    rig.expect_good()
  } else {
    rig.expect_kept_waiting(:face_too_dim)
  }
}

test "a face that runs out of power spoils the plate, and the next waits for more light" {
  var rig = Rig.with_equal_sweeps(6000, weak_machine)
  expect 16_400 <= rig.fade_face_from(17_000) <= 16_452
  rig.expect_order()
  expect rig.driver.correction(0) is none
  expect rig.driver.end_plate() fails Spoiled { cause: :lock_lost(:out_of_power), .. }
  rig.traces.clear()
  rig.rows.truncate(12)
  rig.driver.begin_plate(12)
  rig.expect_kept_waiting(:face_too_dim)
  rig.set_level(2, 17_000)
  rig.run()
  rig.expect_good()
}

test "a plate that's waiting isn't spoiled by running out of power" {
  var rig =
    Rig.with_equal_sweeps(12, Config { ..weak_machine, level_tolerance: 2000, min_level: 14_000 })
  rig.run()
  rig.end_good_plate()
  rig.driver.begin_plate(12)
  rig.set_level(2, 15_300)

  // No row is loaded, and missed pulses keep the table from being measured again.
  for sweep in 0..60 * 6 {
    var next = rig.mirror.next_sweep()
    if sweep % 25 == 0 and rig.driver.lock() == :locked { _ = next.pulses.pop() }
    rig.play(next)
    if rig.driver.lock() != :locked { break }
  }

  expect rig.driver.lock() == :seeking_speed and rig.driver.correction(0) is none
  rig.expect_kept_waiting(:face_too_dim)
  rig.set_level(2, 17_000)
  rig.run()
  rig.expect_good()
}
