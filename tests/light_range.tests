// A plate is only written by light that's within the range of levels (rule 9 of NOTES.md).

import ../core/helpers { small, unequal }
import ../plate { Config, Driver, Lock, Loss, Sensor }
import ../simulator { Face, Mirror, full_level }
import ./helpers/machines { no_reference_machine }
import ./helpers/rig { Rig, nearest }

// Levels on both sides of each end of README's range, and far outside it.
const odd_levels = [0, 8500, 14_950, 15_000, 15_050, 17_000, 18_950, 19_000, 19_050, 80_000]

type LevelPick = Int where 0 <= it < odd_levels.size

type LightEvent = all_faces(LevelPick) | one_face(face: u8, LevelPick) | pause(u8) | next_plate

test "nothing is exposed while the sensors are saturated" {
  (machine, top_level, bright, dim) = each(
    (Config { ..small, timing_tolerance: 12, margin: 700, width: 33_600 }, 65_535, 80_000, 68_000),
    (
      Config { ..no_reference_machine, min_level: 10_000, max_level: 16_382 },
      16_383,
      18_000,
      16_600,
    ),
  )

  var rig = Rig.with_unequal_sweeps(12, machine)
  rig.top_level = u16(top_level)
  rig.set_levels(bright)
  rig.set_level(5, dim)
  rig.turn(30)
  rig.expect_blank()
  expect rig.driver.lock() == :light_too_high
}

test "a plate waits while the laser has faded, and has its full energy once that's mended" {
  var rig = Rig.with_unequal_sweeps(12, no_reference_machine)
  rig.run()
  rig.expect_good()
  energy = rig.traces[0].energy
  rig.set_levels(8500)
  rig.end_good_plate()
  rig.begin_plate()
  rig.turn(30)
  rig.expect_blank()
  expect rig.driver.lock() == :light_too_low
  rig.set_levels(17_000)
  rig.run()
  rig.expect_good()
  for trace in rig.traces { expect (trace.energy / energy - 1.0).abs() < 0.0001 }
}

test "the range of levels includes both of its ends, though a plate waits for room" {
  var rig = Rig.with_unequal_sweeps(12, no_reference_machine)
  rig.set_level(1, 15_000)
  rig.set_level(4, 19_000)
  rig.expect_kept_waiting(:light_too_high)
  rig.discard_plate()
  expect rig.driver.lock() == :locked

  // The plate starts on the table that was measured at the ends, and is written there.
  rig.begin_plate()
  rig.set_level(1, 15_100)
  rig.set_level(4, 18_900)
  rig.run(rows: 1)
  rig.set_level(1, 15_000)
  rig.set_level(4, 19_000)
  rig.run()
  rig.expect_good()
}

test "the driver says which way the light is wrong" {
  // At 0, a face is also too dim to correct.
  (low, high, why) = each(
    (14_999, 19_000, Lock.light_too_low),
    (15_000, 19_001, Lock.light_too_high),
    (14_999, 19_001, Lock.light_too_high),
    (0, 19_000, Lock.light_too_low),
    (0, 19_001, Lock.light_too_high),
  )

  var rig = Rig.with_unequal_sweeps(12, no_reference_machine)
  face = each(0..6)
  rig.set_level(face, low)
  rig.set_level((face + each(1, 5)) % 6, high)
  rig.expect_kept_waiting(why)
}

test "the driver says what's wrong with the light now, whatever was wrong before" {
  var rig = Rig.with_unequal_sweeps(12, Config { ..small, min_level: 5000, max_level: 19_000 })
  faults = [(4999, Lock.light_too_low), (5000, Lock.face_too_dim), (19_001, Lock.light_too_high)]
  (first, _) = each(faults)
  rig.set_level(2, first)
  for _ in 0..each(61, 64, 70, 115) { rig.step() }
  (level, why) = each(faults)
  rig.set_level(2, level)

  // A face is only known to be too dim once it has been measured.
  if why is :face_too_dim { rig.turn(1) }
  rig.expect_kept_waiting(why)
  rig.set_level(2, 17_000)
  rig.turn(16)
  rig.expect_good()
}

test "bad light is reported although it flickers, and pulses are missed" {
  var rig = Rig.with_unequal_sweeps(12, no_reference_machine)
  flickering = each(0, 3)
  for sweep in 0..180 {
    rig.set_level(3, 9000)
    rig.mirror.faces[flickering].reflectivity += 0.03 * F64(sweep / 6 % 2) - 0.015
    rig.step(if sweep % 25 == 24 { [Sensor.end] } else { [] })
    rig.set_level(0, 17_000)
    if sweep >= 72 { expect rig.driver.lock() == :light_too_low }
  }
}

test "the light isn't judged at a wrong speed" {
  var rig = Rig.with_unequal_sweeps(12, no_reference_machine)
  rig.set_levels(8500)
  rig.mirror.speed = 0.99
  rig.mirror.target_speed = 0.99
  rig.expect_kept_waiting(:seeking_speed)
}

test "a stray pulse isn't reported as bad light" {
  var rig = Rig.with_unequal_sweeps(12, no_reference_machine)
  for _ in 0..each(0, 5, 30) { rig.step() }
  rig.step_with_stray(each(Sensor.all), level: each(0, 65_535), delay: each(1, 350_000))
  for _ in 0..16 * 6 {
    expect rig.driver.lock() is :seeking_speed | :seeking_faces | :locked
    rig.step()
  }

  rig.expect_good()
}

test "a range may have just one level" {
  expect Driver(Config {
    ..no_reference_machine,
    min_level: 17_001,
    max_level: 17_000,
  }) fails :level_range_empty

  var rig = Rig.with_unequal_sweeps(12, Config {
    ..no_reference_machine,
    min_level: 17_000,
    max_level: 17_000,
  })

  rig.run()
  rig.expect_good()
}

test "a face that leaves the range spoils the plate" {
  (from, to, loss) = each<(Int, Int, Loss?)>(
    (15_050, 15_000, none),
    (15_050, 14_999, :level_out_of_range),
    (15_050, 14_000, :level_changed),
    (18_950, 19_000, none),
    (18_950, 19_001, :level_out_of_range),
    (18_950, 20_000, :level_changed),
  )

  var rig = Rig.with_unequal_sweeps(60, Config { ..no_reference_machine, level_tolerance: 100 })
  face = each(0..6)
  rig.set_level(face, from)
  rig.run(rows: 1)
  rig.set_level(face, to)
  rig.run()
  if loss is some(why) {
    expect rig.driver.status() is :spoiled(spoiled) and spoiled.cause == :lock_lost(why)
    expect rig.traces[1..].all(trace => trace.face != face)
  } else {
    rig.expect_good(most_ripple: 0.004)
  }
}

test "a face that's followed out of the range spoils the plate at its first such pulse" {
  var rig = Rig.with_equal_sweeps(900)
  expect rig.fade_face_from(15_100) == 14_999
  rig.expect_loss(:level_out_of_range)
  expect rig.traces.last()?.face == 1
}

test "whenever the light changes, no row is exposed by light that's out of range" (
  first: LevelPick,
  events: [(LightEvent, u8)],
) {
  var rig = Rig.with_unequal_sweeps(12, Config { ..small, min_level: 15_000, max_level: 19_000 })
  rig.set_levels(odd_levels[first])
  for (event, sweeps) in events {
    match event {
      :all_faces(pick) => rig.set_levels(odd_levels[pick])
      :one_face(face, pick) => rig.set_level(face % 6, odd_levels[pick])
      :pause(length) => if rig.driver.status() is not :writing { rig.pause(length) }
      :next_plate => if not rig.is_busy() {
        rig.discard_plate()
        rig.begin_plate()
      }
    }

    for _ in 0..sweeps % 100 {
      rows = rig.traces.size
      rig.step()
      for trace in rig.traces[rows..] {
        level = nearest(full_level * rig.mirror.faces[trace.face].reflectivity)
        expect 15_000 <= level <= 19_000
      }
    }

    if rig.traces.is_empty() { rig.expect_blank() }
  }

  // A plate that's kept waiting is told why, and good light is all that it needs.
  rig.turn(12)
  if rig.traces.is_empty() {
    levels = rig.mirror.faces.map(face => nearest(full_level * face.reflectivity))

    // Light that's out of range is reported before light that just lacks room.
    room = if levels.all(level => 15_000 <= level <= 19_000) { 100 } else { 0 }
    is_high = levels.any(level => level > 19_000 - room)
    is_low = levels.any(level => level < 15_000 + room)
    expect (rig.driver.lock() == :light_too_high) == is_high
    expect (rig.driver.lock() == :light_too_low) == (is_low and not is_high)
    rig.set_levels(17_000)
    rig.run()
    expect not rig.traces.is_empty()
  }
}

// README.md gives this limit.
test "without a reference level, light that all the faces lose between plates isn't made up" {
  var rig = Rig(Mirror(small, unequal), 10)
  rig.run()
  energy = rig.traces[0].energy
  for edit face in rig.mirror.faces { face.reflectivity /= 2.0 }
  rig.end_good_plate()
  rig.begin_plate()
  rig.run()
  rig.expect_good()
  expect (rig.traces[0].energy / energy - 0.5).abs() < 0.001
}

// README.md gives this limit.
test "faces that saturate the sensors within the range aren't evened out" {
  faces = List.filled(5, Face { reflectivity: 4.0 }) + [Face { reflectivity: 3.4 }]
  var rig = Rig(Mirror(Config { ..small, max_level: 65_535 }, faces), 6)
  rig.run()
  expect rig.driver.status() == :good and rig.traces.all(trace => trace.line.power == small.power)
}
