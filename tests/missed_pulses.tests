// A missed or stray pulse never puts one face's corrections on another (rule 3 of NOTES.md).

import ../core/helpers { small, unequal }
import ../plate { Config, Sensor, Spoiled }
import ../simulator { Mirror }
import ./helpers/machines { no_reference_machine }
import ./helpers/rig { Rig, dots_of }

// For four turns, one end of the last face is 400 ticks out, and its pulse is missed, as the bits
// of `flawed` and `missed` say. Then the plate is finished with a sound mirror.
fn plate_with_moved_end(faces: Int, sensor: Sensor, flawed: Int, missed: Int) -> Rig {
  config = Config { ..small, faces, turn_ticks: faces * 1_000_000, margin: 17_000 }
  var rig = Rig(Mirror(config, unequal[..faces]), 6 * faces)
  rig.run(rows: faces)
  for turn in 0..4 {
    for _ in 1..faces { rig.step() }
    if ((flawed >> turn) & 1) == 1 {
      rig.mirror.faces[faces - 1].stretch += 400.0
      if sensor is :start { rig.mirror.faces[faces - 1].delay -= 400.0 }
    }

    rig.step(if ((missed >> turn) & 1) == 1 { [sensor] } else { [] })
    rig.mirror.faces = unequal[..faces]
  }

  rig.run()
  rig
}

test "every pattern of missed pulses is bridged, or else spoils the plate" {
  var rig = Rig(Mirror.realistic(small, 2), 6)
  rig.run(rows: 1)
  pattern = each(0..1024)
  for sweep in 0..5 {
    rig.step(Sensor.all.filter(sensor => ((pattern >> (2 * sweep + Int(sensor))) & 1) == 1))
  }

  rig.run()
  rig.expect_order()
  if (pattern & (pattern >> 1)) == 0 {
    rig.expect_good()
  } else {
    expect rig.driver.end_plate() fails Spoiled { cause: :lock_lost(:pulses_missed), .. }
  }
}

test "a pulse may be missed in any turns, so long as no two are together" {
  missed = each(0..16)
  var rig = plate_with_moved_end(each(1, 2, 6), each(Sensor.all), flawed: 0, missed: missed)
  if (missed & (missed >> 1)) == 0 {
    rig.expect_good()
  } else {
    expect rig.driver.end_plate() fails Spoiled { cause: :lock_lost(:pulse_missed_again), .. }
  }
}

test "no missed pulses hide a flaw for two turns running" {
  faces = each(1, 2, 6)
  rig = plate_with_moved_end(faces, each(Sensor.all), flawed: each(0..16), missed: each(0..16))
  expect not rig.is_busy()
  if rig.driver.status() is :good {
    is_true = rig.traces.map(trace => dots_of(trace) == rig.wanted_dots(trace.line.row))
    for row in faces..is_true.size { expect is_true[row] or is_true[row - faces] }
  }
}

// README.md gives this limit. The pulses that come are the same as on a sound mirror.
test "a flaw that comes and goes with one missed pulse is hidden, and harms one line" {
  rig = plate_with_moved_end(6, each(Sensor.all), flawed: 1, missed: 1)
  expect rig.driver.status() == :good
  expect rig.traces.count(trace => dots_of(trace) != rig.wanted_dots(trace.line.row)) == 1
}

test "a sensor that dies spoils the plate within a turn" {
  var rig = Rig(Mirror.realistic(small, 3), 200)
  rig.run(rows: 1)
  dead = each(Sensor.all)
  for _ in 0..7 { rig.step([dead]) }
  rig.expect_order()
  expect rig.driver.end_plate() fails Spoiled { row: 7, cause: :lock_lost(:pulse_missed_again) }
}

test "a face that changes behind a dead sensor spoils the plate" {
  var rig = Rig(Mirror(small, unequal), 30)
  rig.run(rows: 10)
  (dead, moved) = (each(Sensor.all), each(Sensor.all))
  rig.mirror.faces[2].stretch += 400.0
  if moved is :start { rig.mirror.faces[2].delay -= 400.0 }
  while rig.is_busy() { rig.step([dead]) }
  expect rig.driver.end_plate() fails Spoiled { cause: :lock_lost(_), .. }
}

// Dimming it by 2% would spoil the plate, so dimming it until its sensor sees nothing has to.
test "a face that goes dark at one end spoils the plate" {
  var rig = Rig(Mirror(small, unequal), 30)
  rig.run(rows: 6)
  dark = each(Sensor.all)
  while rig.is_busy() {
    rig.step(if rig.traces.size % 6 == 2 { [dark] } else { [] })
  }

  expect rig.driver.end_plate() fails Spoiled { cause: :lock_lost(_), .. }
}

test "a stray pulse is ignored, whatever its level" {
  var rig = Rig.with_unequal_sweeps(60, no_reference_machine)
  rig.run(rows: 10)
  rig.step_with_stray(each(Sensor.all), level: each(0, 65_535), delay: each(1, 350_000))
  rig.run()
  rig.expect_good()
}

test "during a plate, a pulse from before the last one is just a stray" {
  var rig = Rig.with_equal_sweeps(60)
  rig.run(rows: 9)
  rig.step_with_backdated_pulse()
  expect rig.traces.last()?.line.row == 9 and rig.driver.lock() == :locked
  rig.run()
  rig.expect_good()
  rig.expect_powers([30_000; 6])
}
