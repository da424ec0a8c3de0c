// Writes whole plates on the simulator, and checks the rules in NOTES.md against what really
// happened there.

import ../core/helpers { small, unequal }
import ../plate { Config, Driver, Lock, Loss, Sensor, Spoiled }
import ../simulator { Face, Mirror, full_level }
import ./helpers/machines {
  FaceCount, FacePick, machine_with, no_reference_machine, readme_machine, six_levels, six_powers,
  weak_machine, wide_machine,
}
import ./helpers/rig { Rig, add_stray, nearest }

// README.md gives this limit.
test "without a reference level, light that all the faces lose between plates isn't made up" {
  var rig = Rig(Mirror(small, unequal), 10)
  rig.run()
  energy = rig.traces[0].energy
  for edit face in rig.mirror.faces { face.reflectivity /= 2.0 }
  rig.end_good_plate()
  rig.begin_plate()
  rig.run()
  rig.expect_good()
  expect (rig.traces[0].energy / energy - 0.5).abs() < 0.001
}

// README.md gives this limit.
test "faces that saturate the sensors within the range aren't evened out" {
  faces = List.filled(5, Face { reflectivity: 4.0 }) + [Face { reflectivity: 3.4 }]
  var rig = Rig(Mirror(Config { ..small, max_level: 65_535 }, faces), 6)
  rig.run()
  expect rig.driver.status() == :good and rig.traces.all(trace => trace.line.power == small.power)
}

test "nothing is exposed while the sensors are saturated" {
  (machine, top_level, bright, dim) = each(
    (Config { ..small, timing_tolerance: 12, margin: 700, width: 33_600 }, 65_535, 80_000, 68_000),
    (
      Config { ..no_reference_machine, min_level: 10_000, max_level: 16_382 },
      16_383,
      18_000,
      16_600,
    ),
  )

  var rig = Rig.with_unequal_sweeps(12, machine)
  rig.top_level = u16(top_level)
  rig.set_levels(bright)
  rig.set_level(5, dim)
  rig.turn(30)
  rig.expect_blank()
  expect rig.driver.lock() == :light_too_high
}

test "a plate waits while the laser has faded, and has its full energy once that's mended" {
  var rig = Rig.with_unequal_sweeps(12, no_reference_machine)
  rig.run()
  rig.expect_good()
  energy = rig.traces[0].energy
  rig.set_levels(8500)
  rig.end_good_plate()
  rig.begin_plate()
  rig.turn(30)
  rig.expect_blank()
  expect rig.driver.lock() == :light_too_low
  rig.set_levels(17_000)
  rig.run()
  rig.expect_good()
  for trace in rig.traces { expect (trace.energy / energy - 1.0).abs() < 0.0001 }
}

test "the range of levels includes both of its ends, though a plate waits for room" {
  var rig = Rig.with_unequal_sweeps(12, no_reference_machine)
  rig.set_level(1, 15_000)
  rig.set_level(4, 19_000)
  rig.expect_kept_waiting(:light_too_high)
  rig.discard_plate()
  expect rig.driver.lock() == :locked

  // The plate starts on the table that was measured at the ends, and is written there.
  rig.begin_plate()
  rig.set_level(1, 15_100)
  rig.set_level(4, 18_900)
  rig.run(rows: 1)
  rig.set_level(1, 15_000)
  rig.set_level(4, 19_000)
  rig.run()
  rig.expect_good()
}

test "the driver says which way the light is wrong" {
  // At 0, a face is also too dim to correct.
  (low, high, why) = each(
    (14_999, 19_000, Lock.light_too_low),
    (15_000, 19_001, Lock.light_too_high),
    (14_999, 19_001, Lock.light_too_high),
    (0, 19_000, Lock.light_too_low),
    (0, 19_001, Lock.light_too_high),
  )

  var rig = Rig.with_unequal_sweeps(12, no_reference_machine)
  face = each(0..6)
  rig.set_level(face, low)
  rig.set_level((face + each(1, 5)) % 6, high)
  rig.expect_kept_waiting(why)
}

test "the driver says what's wrong with the light now, whatever was wrong before" {
  var rig = Rig.with_unequal_sweeps(12, Config { ..small, min_level: 5000, max_level: 19_000 })
  faults = [(4999, Lock.light_too_low), (5000, Lock.face_too_dim), (19_001, Lock.light_too_high)]
  (first, _) = each(faults)
  rig.set_level(2, first)
  for _ in 0..each(61, 64, 70, 115) { rig.step() }
  (level, why) = each(faults)
  rig.set_level(2, level)

  // A face is only known to be too dim once it has been measured.
  if why is :face_too_dim { rig.turn(1) }
  rig.expect_kept_waiting(why)
  rig.set_level(2, 17_000)
  rig.turn(16)
  rig.expect_good()
}

test "bad light is reported although it flickers, and pulses are missed" {
  var rig = Rig.with_unequal_sweeps(12, no_reference_machine)
  flickering = each(0, 3)
  for sweep in 0..180 {
    rig.set_level(3, 9000)
    rig.mirror.faces[flickering].reflectivity += 0.03 * F64(sweep / 6 % 2) - 0.015
    rig.step(if sweep % 25 == 24 { [Sensor.end] } else { [] })
    rig.set_level(0, 17_000)
    if sweep >= 72 { expect rig.driver.lock() == :light_too_low }
  }
}

test "the light isn't judged at a wrong speed" {
  var rig = Rig.with_unequal_sweeps(12, no_reference_machine)
  rig.set_levels(8500)
  rig.mirror.speed = 0.99
  rig.mirror.target_speed = 0.99
  rig.expect_kept_waiting(:seeking_speed)
}

test "a stray pulse isn't reported as bad light" {
  var rig = Rig.with_unequal_sweeps(12, no_reference_machine)
  for _ in 0..each(0, 5, 30) { rig.step() }
  rig.step_with_stray(each(Sensor.all), level: each(0, 65_535), delay: each(1, 350_000))
  for _ in 0..16 * 6 {
    expect rig.driver.lock() is :seeking_speed | :seeking_faces | :locked
    rig.step()
  }

  rig.expect_good()
}

test "a range may have just one level" {
  expect Driver(Config {
    ..no_reference_machine,
    min_level: 17_001,
    max_level: 17_000,
  }) fails :level_range_empty

  var rig = Rig.with_unequal_sweeps(12, Config {
    ..no_reference_machine,
    min_level: 17_000,
    max_level: 17_000,
  })

  rig.run()
  rig.expect_good()
}

test "a face that leaves the range spoils the plate" {
  (from, to, loss) = each<(Int, Int, Loss?)>(
    (15_050, 15_000, none),
    (15_050, 14_999, :level_out_of_range),
    (15_050, 14_000, :level_changed),
    (18_950, 19_000, none),
    (18_950, 19_001, :level_out_of_range),
    (18_950, 20_000, :level_changed),
  )

  var rig = Rig.with_unequal_sweeps(60, Config { ..no_reference_machine, level_tolerance: 100 })
  face = each(0..6)
  rig.set_level(face, from)
  rig.run(rows: 1)
  rig.set_level(face, to)
  rig.run()
  if loss is some(why) {
    expect rig.driver.status() is :spoiled(spoiled) and spoiled.cause == :lock_lost(why)
    expect rig.traces[1..].all(trace => trace.face != face)
  } else {
    rig.expect_good(most_ripple: 0.004)
  }
}

// Levels on both sides of each end of README's range, and far outside it.
const odd_levels = [0, 8500, 14_950, 15_000, 15_050, 17_000, 18_950, 19_000, 19_050, 80_000]

type LevelPick = Int where 0 <= it < odd_levels.size

type LightEvent = all_faces(LevelPick) | one_face(face: u8, LevelPick) | pause(u8) | next_plate

test "whenever the light changes, no row is exposed by light that's out of range" (
  first: LevelPick,
  events: [(LightEvent, u8)],
) {
  var rig = Rig.with_unequal_sweeps(12, Config { ..small, min_level: 15_000, max_level: 19_000 })
  rig.set_levels(odd_levels[first])
  for (event, sweeps) in events {
    match event {
      :all_faces(pick) => rig.set_levels(odd_levels[pick])
      :one_face(face, pick) => rig.set_level(face % 6, odd_levels[pick])
      :pause(length) => if rig.driver.status() is not :writing { rig.pause(length) }
      :next_plate => if not rig.is_busy() {
        rig.discard_plate()
        rig.begin_plate()
      }
    }

    for _ in 0..sweeps % 100 {
      rows = rig.traces.size
      rig.step()
      for trace in rig.traces[rows..] {
        level = nearest(full_level * rig.mirror.faces[trace.face].reflectivity)
        expect 15_000 <= level <= 19_000
      }
    }

    if rig.traces.is_empty() { rig.expect_blank() }
  }

  // A plate that's kept waiting is told why, and good light is all that it needs.
  rig.turn(12)
  if rig.traces.is_empty() {
    levels = rig.mirror.faces.map(face => nearest(full_level * face.reflectivity))

    // Light that's out of range is reported before light that just lacks room.
    room = if levels.all(level => 15_000 <= level <= 19_000) { 100 } else { 0 }
    is_high = levels.any(level => level > 19_000 - room)
    is_low = levels.any(level => level < 15_000 + room)
    expect (rig.driver.lock() == :light_too_high) == is_high
    expect (rig.driver.lock() == :light_too_low) == (is_low and not is_high)
    rig.set_levels(17_000)
    rig.run()
    expect not rig.traces.is_empty()
  }
}

test "each face gets the power for its own level, against the reference" {
  var rig = Rig.with_equal_sweeps(12, wide_machine)
  for face, level in six_levels { rig.set_level(face, level) }
  rig.run()
  rig.expect_good(most_ripple: 0.0001)
  rig.expect_powers(six_powers)
  rig.expect_corrections(six_powers)
}

test "a longer sweep gets less power, and a change of speed isn't made up" {
  var rig = Rig.with_equal_sweeps(12)
  rig.mirror.faces[1].stretch = 700.0
  rig.mirror.faces[4].stretch = -700.0
  rig.mirror.speed = each(1.0, 0.9995, 1.0005)
  rig.mirror.target_speed = rig.mirror.speed
  rig.run()
  rig.expect_good(most_ripple: 0.0001)
  powers = [30_000, 29_970, 30_000, 30_000, 30_030, 30_000]
  rig.expect_powers(powers)
  rig.expect_corrections(powers)
}

test "a face's level is the mean of its two sensors' levels" {
  var rig = Rig.with_equal_sweeps(600)
  rig.sensor_bias = [-1000, 1000]
  rig.run()
  rig.expect_good()
  rig.expect_powers([30_000; 6])
  rig.expect_corrections([30_000; 6])
}

test "light that's lost between plates is made up, if there's a reference level" {
  (machine, power, share) = each((readme_machine, 33_333, 1.0), (no_reference_machine, 30_000, 0.9))
  var rig = Rig.with_equal_sweeps(12, machine)
  rig.run()
  rig.expect_good()
  energy = rig.traces[0].energy
  rig.end_good_plate()
  rig.set_levels(15_300)
  rig.turn(30)
  rig.driver.begin_plate(12)
  rig.run()
  rig.expect_good()
  rig.expect_powers([power; 6])
  rig.expect_corrections([power; 6])
  for trace in rig.traces { expect (trace.energy / energy - share).abs() < 0.0001 }
}

test "a new table has to leave a hundredth of the power in hand" {
  (machine, level, is_used) = each(
    (weak_machine, 16_620, true),
    (weak_machine, 16_615, false),
    (Config { ..weak_machine, power: 30_690 }, 17_000, true),
    (Config { ..weak_machine, power: 30_691 }, 17_000, false),
    (Config { ..weak_machine, power: 31_000, reference_level: none }, 17_000, true),
  )

  var rig = Rig.with_equal_sweeps(12, machine)
  rig.set_level(each(0, 5), level)
  if is_used {
    rig.run()
    rig.expect_good()
  } else {
    rig.expect_kept_waiting(:face_too_dim)
  }
}

test "a laser and a face that fade through a whole plate are made up, given a reference level" {
  machine = each(readme_machine, no_reference_machine)
  var rig = Rig.with_sensor_noise(48_000, machine)
  rig.run(rows: 1)
  rig.run_drifting([5.0, 5.0, 8.0, 5.0, 5.0, 5.0].map(percent => -170.0 * percent / 8000.0))
  if machine.reference_level is none {
    rig.expect_loss(:level_changed)
  } else {
    rig.expect_held(0.002)
  }
}

test "a drift of two levels a turn is made up, in either direction" {
  var rig = Rig.with_sensor_noise(3000)
  rig.run(rows: 1)
  rig.run_drifting([each(-2.0, 2.0); 6])
  rig.expect_held(0.003)
}

test "a drift that outruns the following spoils the plate" {
  var rig = Rig.with_sensor_noise(600)
  rig.run(rows: 1)
  (rate, is_followed) = each((14.0, true), (25.0, false))
  rig.run_drifting([each(-rate, rate); 6])
  if is_followed { rig.expect_held(0.01) } else { rig.expect_loss(:level_changed) }
}

test "a small jump is made up gently, by that face alone" {
  (level_tolerance, height, level, power) =
    each((200, 900, 16_850, 30_267), (200, 900, 16_800, 30_357), (2000, 3000, 15_300, 33_333))
  var rig = Rig.with_equal_sweeps(height, Config {
    ..readme_machine,
    level_tolerance: u16(level_tolerance),
  })

  rig.run(rows: 1)
  face = each(0, 1)
  rig.set_level(face, level)
  rig.run()
  expect rig.driver.status() == :good
  rig.expect_smooth()
  expect rig.traces.last_where(trace => trace.face == face)?.line.power == u16(power)
  expect rig.traces.all(trace => trace.face == face or trace.line.power == 30_000)
}

test "a jump beyond the tolerance still spoils the plate" {
  var rig = Rig.with_equal_sweeps(900)
  rig.run(rows: 1)
  rig.set_level(each(0, 1), each(16_799, 17_201))
  rig.run()
  rig.expect_loss(:level_changed)
}

test "missed and stray pulses move no power" {
  var rig = Rig.with_equal_sweeps(600, wide_machine)
  for face, level in six_levels { rig.set_level(face, level) }
  rig.run(rows: 100)
  rig.step([Sensor.start])
  rig.run(rows: 150)
  rig.step([Sensor.end])
  rig.run(rows: 200)
  rig.step_with_stray(:start, level: 65_535)
  rig.run()
  rig.expect_good()
  rig.expect_powers(six_powers)
  rig.expect_corrections(six_powers)
}

test "a face that runs out of power spoils the plate, and the next waits for more light" {
  var rig = Rig.with_equal_sweeps(6000, weak_machine)
  expect 16_400 <= rig.fade_face_from(17_000) <= 16_452
  rig.expect_order()
  expect rig.driver.correction(0) is none
  expect rig.driver.end_plate() fails Spoiled { cause: :lock_lost(:out_of_power), .. }
  rig.traces.clear()
  rig.rows.truncate(12)
  rig.driver.begin_plate(12)
  rig.expect_kept_waiting(:face_too_dim)
  rig.set_level(2, 17_000)
  rig.run()
  rig.expect_good()
}

test "a face that's followed out of the range spoils the plate at its first such pulse" {
  var rig = Rig.with_equal_sweeps(900)
  expect rig.fade_face_from(15_100) == 14_999
  rig.expect_loss(:level_out_of_range)
  expect rig.traces.last()?.face == 1
}

test "a plate that's waiting isn't spoiled by running out of power" {
  var rig =
    Rig.with_equal_sweeps(12, Config { ..weak_machine, level_tolerance: 2000, min_level: 14_000 })
  rig.run()
  rig.end_good_plate()
  rig.driver.begin_plate(12)
  rig.set_level(2, 15_300)

  // No row is loaded, and missed pulses keep the table from being measured again.
  for sweep in 0..60 * 6 {
    var next = rig.mirror.next_sweep()
    if sweep % 25 == 0 and rig.driver.lock() == :locked { _ = next.pulses.pop() }
    rig.play(next)
    if rig.driver.lock() != :locked { break }
  }

  expect rig.driver.lock() == :seeking_speed and rig.driver.correction(0) is none
  rig.expect_kept_waiting(:face_too_dim)
  rig.set_level(2, 17_000)
  rig.run()
  rig.expect_good()
}

test "the least powers move by a thousandth at most, rounded up" {
  var rig =
    Rig.with_equal_sweeps(600, Config { ..small, power: each(0, 1, 3), reference_level: 8400 })
  rig.run(rows: 1)
  rig.run_drifting([-5.0; 6])
  expect rig.driver.status() == :good
  rig.expect_smooth()
  expect rig.traces.all(trace => (trace.line.power == 0) == (rig.mirror.config.power == 0))
}

type Rate = Int where -20 <= it <= 20

type Upset =
  | laser_drifts(Rate)
  | face_drifts(FacePick, Rate)
  | face_jumps(FacePick, i8)
  | sensor_jumps(Sensor, i8)
  | miss(Sensor)
  | stray(Sensor)

type Upsets = List<(Upset, u8)> where it.size <= 12

// This shares none of the driver's arithmetic. It judges each line by that sweep's own pulses.
test "however the light drifts, a line's energy is within the tolerance, or the plate is spoiled" (
  upsets: Upsets,
  is_weak: Bool,
) {
  machine = Config { ..if is_weak { weak_machine } else { readme_machine }, width: 64 }
  var rig = Rig.with_unequal_sweeps(1 + upsets.sum(((_, sweeps)) => 1 + Int(sweeps)), machine)
  var rates = [0.0; 6]
  rig.run(rows: 1)
  for (upset, sweeps) in upsets {
    match upset {
      :laser_drifts(rate) => rates = [F64(rate); 6]
      :face_drifts(face, rate) => rates[face] = F64(rate)
      :face_jumps(face, by) => rig.mirror.faces[face].reflectivity += 2.0 * F64(by) / full_level
      :sensor_jumps(sensor, by) => rig.sensor_bias[Int(sensor)] += 2 * Int(by)
      :miss(_) | :stray(_) => {}
    }

    for at in 0..=Int(sweeps) {
      if not rig.is_busy() { break }
      for number, edit face in rig.mirror.faces {
        face.reflectivity += rates[number] / 6.0 / full_level
      }

      var sweep = rig.next_sweep()
      level = F64(sweep.pulses.sum(pulse => Int(pulse.level))) / 2.0
      is_missed = at == 0 and upset is :miss(_)
      if at == 0 and upset is :miss(sensor) { _ = sweep.pulses.remove(Int(sensor)) }
      if at == 0 and upset is :stray(sensor) { add_stray(edit sweep, sensor, level: 0) }
      before = rig.powers()
      rig.play(sweep)
      if rig.driver.status() is :spoiled(_) { break }
      line = rig.traces[rig.traces.size - 1].line
      for face, power in rig.powers() { expect face == line.face or power == before[face] }

      // The level for which the line's power would be right. The sweeps average 700,005 ticks.
      set_for = 30_000.0 * 17_000.0 / F64(line.power) * 700_005.0 / (sweep.end - sweep.start)
      expect is_missed or (set_for - level).abs() < 200.5
    }
  }

  // If the last end pulse was missed, the verdict comes with the next sweep.
  rig.step()
  expect not rig.is_busy()
  rig.expect_order()
  rig.expect_smooth()
}

fn Rig.powers(self) -> List<u16?> {
  List.filled_by(@mirror.faces.size, face => @driver.correction(face)?.power)
}

// Writes the rest of the plate, which is good, and has these powers to within README's 2.
fn Rig.expect_written(edit self, powers: [Int]) {
  @run()
  @expect_good()
  @expect_powers(powers, most_error: 2)
}

test "each line gets the plate's percent of its face's power, and the corrections don't change" {
  var rig = Rig.with_equal_sweeps(60, wide_machine)
  for face, level in six_levels { rig.set_level(face, level) }
  rig.discard_plate()
  rig.begin_plate(exposure: 110)
  rig.run(rows: 30)
  rig.expect_corrections(six_powers)
  rig.expect_written([33_000, 35_063, 37_400, 31_167, 29_526, 33_000])
}

test "one driver writes the same rows at four exposures, and never waits for the lock again" {
  var rig = Rig.with_equal_sweeps(12)
  rig.discard_plate()
  rig.turn(12)
  plates: List<(Int?, Int)> = [(80, 24_000), (90, 27_000), (120, 36_000), (none, 30_000)]
  for (exposure, power) in plates {
    for _ in 0..30 * 6 {
      rig.step()
      expect rig.driver.lock() == :locked
    }

    if exposure is some(percent) { rig.begin_plate(percent) } else { rig.driver.begin_plate(12) }
    for row in 0..12 {
      rig.step()
      expect rig.driver.lock() == :locked and rig.traces.size == row + 1
    }

    rig.expect_written([power; 6])
    rig.discard_plate()
  }
}

test "an exposure can be chosen without a reference level" {
  var rig = Rig.with_equal_sweeps(60, no_reference_machine)
  for face in 0..6 { rig.set_level(face, [16_000, 18_000][face % 2]) }
  rig.discard_plate()
  rig.begin_plate(exposure: 80)
  rig.expect_written([25_500, 22_667, 25_500, 22_667, 25_500, 22_667])
  rig.discard_plate()
  rig.begin_plate()
  rig.expect_written([31_875, 28_333, 31_875, 28_333, 31_875, 28_333])
}

test "the chosen exposure is held as the light drifts" {
  var rig = Rig.with_sensor_noise(3000)
  rig.run(rows: 1)
  rig.discard_plate()
  rig.begin_plate(exposure: 90)
  rig.run(rows: 1)
  rig.run_drifting([-2.0; 6])
  expect rig.driver.status() == :good and rig.traces.size == 3000
  rig.expect_smooth()
  for trace in rig.traces { expect (trace.energy / 0.765 - 1.0).abs() < 0.003 }
}

test "a line whose start pulse is missed has the plate's exposure too" {
  var rig = Rig.with_equal_sweeps(60)
  rig.discard_plate()
  rig.begin_plate(exposure: 120)
  rig.run(rows: 20)
  rig.step([Sensor.start])
  rig.expect_written([36_000; 6])
}

test "an exposure doesn't outlast a plate that's spoiled, or ended before any line" {
  var rig = Rig.with_equal_sweeps(60)
  rig.discard_plate()
  rig.begin_plate(exposure: 70)
  rig.run(rows: 9)
  for _ in 0..2 { rig.play(rig.mirror.next_sweep()) }
  rig.expect_powers([21_000; 6], most_error: 2)
  expect rig.driver.end_plate() fails Spoiled { row: 10, cause: :row_late }
  rig.discard_plate()
  rig.begin_plate(exposure: 60)
  rig.discard_plate()
  rig.driver.begin_plate(60)
  rig.expect_written([30_000; 6])
}

test "an exposure may be from 50 to 150" {
  var rig = Rig.with_equal_sweeps(12, Config { ..readme_machine, power: 20_000 })
  for (exposure, power) in [(50, 10_000), (150, 30_000)] {
    rig.discard_plate()
    rig.begin_plate(exposure: exposure)
    rig.expect_written([power; 6])
  }

  rig.discard_plate()
  for exposure in [49, 151, 0, -100, Int.min_value(), Int.max_value()] {
    expect rig.driver.begin_plate(12, exposure) fails :exposure_out_of_range
    expect rig.driver.status() == :no_plate
  }
}

test "a refused plate doesn't change the exposure of the one that's being written" {
  var rig = Rig.with_equal_sweeps(60)
  rig.discard_plate()
  rig.begin_plate(exposure: 120)
  rig.run(rows: 10)
  expect rig.driver.begin_plate(60, exposure: each(80, 49)) fails :plate_not_ended
  rig.expect_written([36_000; 6])
}

test "a plate waits while one face lacks the power for its exposure, and the next isn't held up" {
  var rig =
    Rig.with_equal_sweeps(12, each(wide_machine, Config { ..wide_machine, reference_level: none }))
  for face, level in six_levels { rig.set_level(face, level) }
  if each(false, true) { rig.run() }
  rig.discard_plate()
  rig.begin_plate(exposure: 118)
  rig.expect_kept_waiting(:face_too_dim)
  rig.step([Sensor.start])
  expect rig.driver.end_plate() fails Spoiled { row: 0, cause: :stopped }
  expect rig.driver.lock() == :locked
  rig.discard_plate()
  rig.begin_plate(exposure: 117)
  rig.step()
  expect rig.traces.size == 1
  rig.expect_written([35_100, 37_294, 39_780, 33_150, 31_405, 35_100])
}

test "an exposure may take all of the laser's power, and no more" {
  (max_power, is_written) = each((36_000, true), (35_999, false))
  machine = Config { ..each(readme_machine, no_reference_machine), max_power: u16(max_power) }
  var rig = Rig.with_equal_sweeps(12, machine)
  rig.discard_plate()
  rig.begin_plate(exposure: 120)
  if is_written { rig.expect_written([36_000; 6]) } else { rig.expect_kept_waiting(:face_too_dim) }
}

test "a plate that waits for power is written once there's more light" {
  var rig = Rig.with_equal_sweeps(12)
  rig.discard_plate()
  rig.begin_plate(exposure: 140)
  rig.expect_kept_waiting(:face_too_dim)
  rig.set_levels(18_000)
  rig.expect_written([39_667; 6])
}

test "a low exposure doesn't let a face be used that's too dim" {
  var rig = Rig.with_equal_sweeps(12, weak_machine)
  rig.set_level(2, 16_000)
  rig.discard_plate()
  rig.begin_plate(exposure: 50)
  rig.expect_kept_waiting(:face_too_dim)
}

test "a face that runs out of power for the exposure spoils that plate, and not the next" {
  var rig = Rig.with_equal_sweeps(6000, Config { ..readme_machine, width: 64 })
  rig.discard_plate()
  rig.begin_plate(exposure: 130)

  // At 16,575, the face needs 40,000. The followed level is about eight turns behind.
  expect 16_560 <= rig.fade_face_from(17_000) <= 16_575
  rig.expect_loss(:out_of_power)
  rig.expect_order()
  rig.expect_smooth()
  rig.set_level(2, 16_000)
  rig.rows.truncate(12)
  rig.discard_plate()
  rig.begin_plate()
  rig.expect_written([30_000, 30_000, 31_875, 30_000, 30_000, 30_000])
}

// Scaling a rounded power by 150 percent would make its step from 600 to 601 one from 900 to 902.
test "at any exposure, a power moves by a thousandth at most, rounded up" {
  machine = Config { ..small, power: each(1, 3, 590, 1980), reference_level: 17_000 }
  var rig = Rig.with_equal_sweeps(300, machine)
  rig.discard_plate()
  rig.begin_plate(exposure: each(50, 77, 101, 133, 150))
  rig.run(rows: 1)
  rig.run_drifting([each(-15.0, 15.0); 6])
  expect rig.driver.status() == :good and rig.traces.all(trace => trace.line.power > 0)
  rig.expect_smooth()
}

// One end of README's range of levels.
table End | limit: F64 | inward: F64 | why: Lock {
  low     | 15_000.0   | 1.0         | :light_too_low
  high    | 19_000.0   | -1.0        | :light_too_high
}

// How far inside this end of the range the face that's nearest to it is.
fn Rig.room(self, end: End) -> F64 {
  var least = F64.infinity()
  for face in @mirror.faces {
    least = min(least, (full_level * face.reflectivity - end.limit) * end.inward)
  }

  least
}

// Moves every face's level by the same amount.
fn Rig.set_room(edit self, end: End, room: F64) {
  change = (room - @room(end)) * end.inward / full_level
  for edit face in @mirror.faces { face.reflectivity += change }
}

test "a plate that waits for the laser to warm up, or to settle, is good" {
  (end, per_turn) = each((End.low, 0.1), (End.low, 0.02), (End.high, -0.1))
  var rig = Rig.with_every_flaw(each(1..=10), 3000)
  rig.set_room(end, -100.0)
  rig.run_drifting([per_turn; 6])
  rig.expect_held(0.002)
}

// Runs one sweep, while every face moves inward from this end by `per_turn` levels in a turn.
fn Rig.step_inward(edit self, end: End, per_turn: F64) {
  @set_room(end, @room(end) + per_turn / F64(@mirror.faces.size))
  @step()
}

type Tolerance = u16 where 200 <= it <= 600

type Hundredths = Int where 5 <= it <= 50

test "however light creeps into range, a plate starts by the tolerance inside it, and is good" (
  seed: u8,
  end: End,
  rate: Hundredths,
  level_tolerance: Tolerance,
  has_reference: Bool,
  was_locked: Bool,
) {
  machine = Config {
    ..if has_reference { readme_machine } else { no_reference_machine },
    level_tolerance,
  }

  var rig = Rig.with_every_flaw(seed, 600, machine)
  rig.set_room(end, 700.0)
  if was_locked {
    // The light strays to the limit between plates, too slowly to lose the lock on the way.
    rig.discard_plate()
    while rig.room(end) > 20.0 { rig.step_inward(end, -2.0) }
    rig.begin_plate()
  } else {
    rig.set_room(end, -40.0)
  }

  while rig.is_busy() {
    rig.step_inward(end, F64(rate) / 100.0)
    expect rig.room(end) < F64(level_tolerance) or not rig.traces.is_empty()
  }

  expect rig.driver.status() == :good
}

// Each of these is farther from the limit than the noise reaches.
test "in steady light near a limit, a plate is good, or else waits and is told why" {
  (end, room) = (each(End.all), each(35.0, 60.0, 100.0, 130.0, 200.0))
  var rig = Rig.with_every_flaw(each(1..=3), 300, each(readme_machine, no_reference_machine))
  rig.set_room(end, room)
  rig.turn(60)
  if rig.traces.is_empty() {
    expect room < 200.0 and rig.driver.status() == :waiting and rig.driver.lock() == end.why
  } else {
    rig.run()
    rig.expect_good()
  }
}

test "a stray or missed pulse takes no room from a plate that's about to start" {
  var rig = Rig.with_unequal_sweeps(12, no_reference_machine)
  rig.run()
  if each(true, false) {
    rig.step([Sensor.end])
  } else {
    rig.step_with_stray(:start, level: each(0, 65_535))
  }

  rig.end_good_plate()
  rig.begin_plate()
  rig.step()
  expect rig.traces.size == 1
}

// Runs one sweep, in which the motor closes this part of its gap to the proper speed.
fn Rig.step_creeping(edit self, part: F64) {
  @mirror.speed += (1.0 - @mirror.speed) * part
  @mirror.target_speed = @mirror.speed
  @step()
}

test "a plate that waits for a slow motor is good" {
  var rig = Rig.with_every_flaw(each(1..=10), 3000)
  rig.mirror.speed = each(0.99, 1.01)
  while rig.is_busy() { rig.step_creeping(1e-4) }
  rig.expect_held(0.002)
}

test "a plate starts with the room that's promised, and may then use all of it" {
  var rig = Rig.with_equal_sweeps(600, Config { ..readme_machine, width: 64 })
  for face in 0..6 { rig.set_level(face, [15_200, 18_800][face % 2]) }
  rig.set_lag(4400.0)
  expect rig.sweeps_to_start() <= 30 * 6
  for row in 1..600 {
    turns = F64(row) / 6.0
    rig.set_lag(min(4400.0 + 30.0 * turns, 5900.0))
    for face in 0..6 by 2 {
      rig.set_level(face, nearest(max(15_200.0 - 4.0 * turns, 15_000.0)))
    }

    rig.step()
  }

  rig.expect_held(0.004)
}

type TicksPerFace = Int where 40 <= it <= 1000

type SweepCount = Int where 2000 <= it <= 10_000

// The motor wanders by a sixteenth of the tolerance, and takes `creep` sweeps to move by all of it.
test "however speed creeps into range, a plate starts by three quarters of it, and is good" (
  seed: u8,
  is_slow: Bool,
  faces: FaceCount,
  ticks: TicksPerFace,
  creep: SweepCount,
  was_locked: Bool,
) {
  var rig = Rig.with_every_flaw(seed, 600, machine_with(faces, faces * ticks))
  rig.mirror.wander = F64(ticks) / 16e6
  tolerance = F64(faces * ticks) * if is_slow { 1.0 } else { -1.0 }
  if was_locked {
    // The speed strays to the limit between plates, too slowly to lose the lock on the way.
    rig.discard_plate()
    for sweep in 0..1000 {
      rig.set_lag(tolerance * F64(sweep) / 1000.0)
      rig.step()
    }

    rig.begin_plate()
  }

  var share = 1.0
  while rig.is_busy() {
    share -= 1.0 / F64(creep)
    rig.set_lag(tolerance * share)
    rig.step()
    expect share + 1.0 / 16.0 >= 0.75 or not rig.traces.is_empty()
  }

  expect rig.driver.status() == :good
}

test "at a steady speed near its limit, a plate is good, or else waits and is told why" {
  (turn_tolerance, share) = (each(61, 600, 6000), each(0.749, 0.85, 0.95))
  var rig = Rig.with_every_flaw(each(1..=3), 300, machine_with(6, turn_tolerance))
  (rig.mirror.wander, rig.mirror.jitter) = (0.0, each(0.0, 1.5))
  rig.set_lag(F64(turn_tolerance) * share * each(-1.0, 1.0))
  rig.turn(30)
  if rig.traces.is_empty() {
    expect share > 0.75 and rig.driver.status() == :waiting and rig.driver.lock() == :seeking_speed
  } else {
    rig.run()
    rig.expect_good()
  }
}
