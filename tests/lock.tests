// Nothing is exposed until the speed and the faces are locked (rule 4 of NOTES.md).

import ../core/helpers { small }
import ../plate { Config, Sensor }
import ../simulator { Mirror }
import ./helpers/machines { readme_machine }
import ./helpers/rig { Rig }

test "nothing is exposed while the speed is wrong" {
  var rig = Rig(Mirror.realistic(small, 1), 10)
  rig.mirror.target_speed = each(0.5, 0.998, 1.002, 2.0)
  rig.run()
  expect rig.traces.is_empty() and rig.driver.status() == :waiting
  rig.mirror.target_speed = 1.0
  rig.run()
  rig.expect_good()
}

test "nothing is exposed while a sensor is dead, and plates are written once it's mended" {
  var rig = Rig(Mirror.realistic(small, 3), 20)
  rig.run()
  dead = each(Sensor.all)
  for _ in 0..7 + each(0..6) { rig.step([dead]) }
  rig.end_good_plate()
  rig.begin_plate()
  for _ in 0..200 { rig.step([dead]) }
  expect rig.traces.is_empty() and rig.driver.lock() == :seeking_speed

  // The old misses aren't held against the new lock, even before a pulse has been seen again.
  while rig.driver.deadline() is none { rig.step() }
  for _ in 0..6 { rig.step([dead]) }
  expect rig.driver.deadline() is not none
  rig.run()
  rig.expect_good()
}

test "a second plate waits for the lock after a pause, whichever call ends the pause" {
  var rig = Rig(Mirror.realistic(small, 7), 8)
  rig.run()
  for _ in 0..each(1, 2, 6, 5000) { _ = rig.mirror.next_sweep() }
  rig.end_good_plate()
  rig.begin_plate()
  rig.feed()
  sweep = rig.mirror.next_sweep()
  match each(0..3) {
    0 => for pulse in sweep.pulses { expect rig.driver.on_pulse(pulse) is none }
    1 => expect rig.driver.on_timer(sweep.pulses[0].time) is none
    // As README's loop does, this calls the timer with a deadline that's long gone.
    else => rig.play(sweep)
  }

  expect rig.traces.is_empty() and rig.driver.status() == :waiting
  rig.run()
  rig.expect_good()
}

test "a plate waits for its first row with the mirror locked, and starts as soon as it has one" {
  var rig = Rig.with_equal_sweeps(12)
  rig.discard_plate()
  rig.turn(30)
  rig.begin_plate()
  for _ in 0..1000 * 6 {
    rig.play(rig.mirror.next_sweep())
    expect rig.driver.status() == :waiting and rig.driver.lock() == :locked
  }

  expect rig.sweeps_to_start() == 1
  rig.run()
  rig.expect_good()
}

test "nothing is exposed while one face gives no pulses, and the plate is written once it does" {
  var rig = Rig.with_equal_sweeps(12)
  silent = each(0..6)
  for sweep in 0..100 * 6 {
    if sweep % 6 == silent { rig.step(missed: Sensor.all) } else { rig.step() }
    expect rig.driver.status() == :waiting and rig.driver.lock() == :seeking_speed
  }

  expect rig.sweeps_to_start() <= 12 * 6
  rig.run()
  rig.expect_good()
}

// README.md gives this limit.
test "a face that was too dim is still reported while a sensor is dead" {
  var rig = Rig.with_equal_sweeps(12, Config { ..readme_machine, min_level: 10_000 })
  rig.discard_plate()
  face = each(0..6)
  rig.set_level(face, 12_000)
  rig.turn(30)
  expect rig.driver.lock() == :face_too_dim
  rig.set_level(face, 17_000)
  for _ in 0..100 * 6 {
    rig.step([Sensor.end])
    expect rig.driver.lock() == :face_too_dim
  }

  rig.turn(13)
  expect rig.driver.lock() == :locked
}
