// A good plate has every row once, in order, with exactly its dots (rules 1 and 2 of NOTES.md).

import ../core/helpers { small, unequal }
import ../plate { Config, Driver, Spoiled }
import ../simulator { Face, Mirror }
import ./helpers/rig { Rig }

test "a realistic mirror writes a true and even plate, from a standing start" {
  var rig = Rig(Mirror.realistic(small, each(0..20)), 500)
  rig.run()
  rig.expect_good()
}

test "without noise, dots are within a tick and a half of their places" {
  var rig = Rig(Mirror(small, each(unequal, List.filled(6, Face {}))), 30)
  rig.run()
  rig.expect_good(most_error: 0.075, most_ripple: 0.0001)
}

test "a mirror may have any number of faces" {
  faces = each(1, 2, 3, 5, 8, 24)

  // A mirror with few faces locks while its motor is still settling, as soon as lines are within
  // half of the timing tolerance. That has to be less than the error that `expect_good` allows.
  config = Config {
    ..small,
    faces,
    turn_ticks: faces * 1_000_000,
    turn_tolerance: faces * 1000,
    timing_tolerance: 12,
  }

  var rig = Rig(Mirror.realistic(config, each(0..10)), 60)
  rig.run()
  rig.expect_good()
}

test "the longest turn works at both ends of its range, with one face or a thousand" {
  faces = each(1, 1000)
  sweep_ticks = (1 << 30) / faces - 4000
  config = Config {
    ..small,
    faces,
    turn_ticks: 1 << 30,
    turn_tolerance: 1 << 25,
    sweep_ticks,
    span: sweep_ticks / 20,
    margin: sweep_ticks / 20 - 200,
  }

  var rig = Rig(Mirror(config, List.filled(faces, Face {})), 5)
  (speed, has_room) = each((0.97, false), (0.9772, true), (1.0239, true), (1.032, false))
  rig.mirror.speed = speed
  rig.mirror.target_speed = speed
  for _ in 0..11 * faces { rig.step() }
  rig.run()
  if has_room { return rig.expect_good() }
  expect rig.traces.is_empty() and rig.driver.lock() == :seeking_speed
  rig.discard_plate()
  expect rig.driver.lock() == :locked
}

// The counter runs at 50 MHz, and the sensors' noise is within an eighth of the timing tolerance.
test "no machine that's accepted takes its sensors' noise for a wrong speed" {
  (faces, turn_tolerance) = (each(1, 2, 6, 12, 24, 48), each(1, 2, 4, 8, 10, 12, 24, 48, 96, 192))
  config = Config {
    ..small,
    faces,
    turn_ticks: 100_000,
    turn_tolerance,
    sweep_ticks: 70_000 / faces,
    timing_tolerance: 8,
    span: 200,
    margin: 50,
  }

  if turn_tolerance < 4 * faces {
    expect Driver(config) fails :turn_tolerance_too_narrow
    return
  }

  var rig = Rig(Mirror(config, List.filled(faces, Face {}), seed: each(0..2)), 1000)
  rig.mirror.jitter = 0.5
  rig.run()
  rig.expect_good()
}

test "the setting for a sweep may be out by an eighth of the gap after it, and no more" {
  mirror = Mirror.realistic(Config { ..small, sweep_ticks: 900_000 }, 1)
  (sweep_ticks, locks) = each((885_000, false), (887_000, true), (910_000, true), (912_000, false))
  var rig = Rig(mirror, 10)
  rig.driver = Driver(Config { ..small, sweep_ticks })
  rig.driver.begin_plate(10)
  rig.run()
  if locks { rig.expect_good() } else { expect rig.driver.lock() == :seeking_speed }
}

test "one sweep is enough time to load a row" {
  var rig = Rig(Mirror.realistic(small, 4), 20)
  rig.run(rows: 5)
  rig.feed()
  idle = each(2, 3)
  for _ in 0..idle { rig.play(rig.mirror.next_sweep()) }
  rig.run()
  if idle == 2 {
    rig.expect_good()
  } else {
    expect rig.driver.end_plate() fails Spoiled { row: 7, cause: :row_late }
  }
}
