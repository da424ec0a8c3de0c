// A plate that waits for light or speed doesn't start right at the limit (rule 10 of NOTES.md).

import ../plate { Config, Lock, Sensor }
import ../simulator { full_level }
import ./helpers/machines { FaceCount, machine_with, no_reference_machine, readme_machine }
import ./helpers/rig { Rig, nearest }

// One end of README's range of levels.
table End | limit: F64 | inward: F64 | why: Lock {
  low     | 15_000.0   | 1.0         | :light_too_low
  high    | 19_000.0   | -1.0        | :light_too_high
}

// How far inside this end of the range the face that's nearest to it is.
fn Rig.room(self, end: End) -> F64 {
  var least = F64.infinity()
  for face in @mirror.faces {
    least = min(least, (full_level * face.reflectivity - end.limit) * end.inward)
  }

  least
}

// Moves every face's level by the same amount.
fn Rig.set_room(edit self, end: End, room: F64) {
  change = (room - @room(end)) * end.inward / full_level
  for edit face in @mirror.faces { face.reflectivity += change }
}

// Runs one sweep, while every face moves inward from this end by `per_turn` levels in a turn.
fn Rig.step_inward(edit self, end: End, per_turn: F64) {
  @set_room(end, @room(end) + per_turn / F64(@mirror.faces.size))
  @step()
}

type Tolerance = u16 where 200 <= it <= 600

type Hundredths = Int where 5 <= it <= 50

// Runs one sweep, in which the motor closes this part of its gap to the proper speed.
fn Rig.step_creeping(edit self, part: F64) {
  @mirror.speed += (1.0 - @mirror.speed) * part
  @mirror.target_speed = @mirror.speed
  @step()
}

type TicksPerFace = Int where 40 <= it <= 1000

type SweepCount = Int where 2000 <= it <= 10_000

test "a plate that waits for the laser to warm up, or to settle, is good" {
  (end, per_turn) = each((End.low, 0.1), (End.low, 0.02), (End.high, -0.1))
  var rig = Rig.with_every_flaw(each(1..=10), 3000)
  rig.set_room(end, -100.0)
  rig.run_drifting([per_turn; 6])
  rig.expect_held(0.002)
}

test "however light creeps into range, a plate starts by the tolerance inside it, and is good" (
  seed: u8,
  end: End,
  rate: Hundredths,
  level_tolerance: Tolerance,
  has_reference: Bool,
  was_locked: Bool,
) {
  machine = Config {
    ..if has_reference { readme_machine } else { no_reference_machine },
    level_tolerance,
  }

  var rig = Rig.with_every_flaw(seed, 600, machine)
  rig.set_room(end, 700.0)
  if was_locked {
    // The light strays to the limit between plates, too slowly to lose the lock on the way.
    rig.discard_plate()
    while rig.room(end) > 20.0 { rig.step_inward(end, -2.0) }
    rig.begin_plate()
  } else {
    rig.set_room(end, -40.0)
  }

  while rig.is_busy() {
    rig.step_inward(end, F64(rate) / 100.0)
    expect rig.room(end) < F64(level_tolerance) or not rig.traces.is_empty()
  }

  expect rig.driver.status() == :good
}

// Each of these is farther from the limit than the noise reaches.
test "in steady light near a limit, a plate is good, or else waits and is told why" {
  (end, room) = (each(End.all), each(35.0, 60.0, 100.0, 130.0, 200.0))
  var rig = Rig.with_every_flaw(each(1..=3), 300, each(readme_machine, no_reference_machine))
  rig.set_room(end, room)
  rig.turn(60)
  if rig.traces.is_empty() {
    expect room < 200.0 and rig.driver.status() == :waiting and rig.driver.lock() == end.why
  } else {
    rig.run()
    rig.expect_good()
  }
}

test "a plate that waits for a slow motor is good" {
  var rig = Rig.with_every_flaw(each(1..=10), 3000)
  rig.mirror.speed = each(0.99, 1.01)
  while rig.is_busy() { rig.step_creeping(1e-4) }
  rig.expect_held(0.002)
}

// The motor wanders by a sixteenth of the tolerance, and takes `creep` sweeps to move by all of it.
test "however speed creeps into range, a plate starts by three quarters of it, and is good" (
  seed: u8,
  is_slow: Bool,
  faces: FaceCount,
  ticks: TicksPerFace,
  creep: SweepCount,
  was_locked: Bool,
) {
  var rig = Rig.with_every_flaw(seed, 600, machine_with(faces, faces * ticks))
  rig.mirror.wander = F64(ticks) / 16e6
  tolerance = F64(faces * ticks) * if is_slow { 1.0 } else { -1.0 }
  if was_locked {
    // The speed strays to the limit between plates, too slowly to lose the lock on the way.
    rig.discard_plate()
    for sweep in 0..1000 {
      rig.set_lag(tolerance * F64(sweep) / 1000.0)
      rig.step()
    }

    rig.begin_plate()
  }

  var share = 1.0
  while rig.is_busy() {
    share -= 1.0 / F64(creep)
    rig.set_lag(tolerance * share)
    rig.step()
    expect share + 1.0 / 16.0 >= 0.75 or not rig.traces.is_empty()
  }

  expect rig.driver.status() == :good
}

test "at a steady speed near its limit, a plate is good, or else waits and is told why" {
  (turn_tolerance, share) = (each(61, 600, 6000), each(0.749, 0.85, 0.95))
  var rig = Rig.with_every_flaw(each(1..=3), 300, machine_with(6, turn_tolerance))
  (rig.mirror.wander, rig.mirror.jitter) = (0.0, each(0.0, 1.5))
  rig.set_lag(F64(turn_tolerance) * share * each(-1.0, 1.0))
  rig.turn(30)
  if rig.traces.is_empty() {
    expect share > 0.75 and rig.driver.status() == :waiting and rig.driver.lock() == :seeking_speed
  } else {
    rig.run()
    rig.expect_good()
  }
}

test "a stray or missed pulse takes no room from a plate that's about to start" {
  var rig = Rig.with_unequal_sweeps(12, no_reference_machine)
  rig.run()
  if each(true, false) {
    rig.step([Sensor.end])
  } else {
    rig.step_with_stray(:start, level: each(0, 65_535))
  }

  rig.end_good_plate()
  rig.begin_plate()
  rig.step()
  expect rig.traces.size == 1
}

test "a plate starts with the room that's promised, and may then use all of it" {
  var rig = Rig.with_equal_sweeps(600, Config { ..readme_machine, width: 64 })
  for face in 0..6 { rig.set_level(face, [15_200, 18_800][face % 2]) }
  rig.set_lag(4400.0)
  expect rig.sweeps_to_start() <= 30 * 6
  for row in 1..600 {
    turns = F64(row) / 6.0
    rig.set_lag(min(4400.0 + 30.0 * turns, 5900.0))
    for face in 0..6 by 2 {
      rig.set_level(face, nearest(max(15_200.0 - 4.0 * turns, 15_000.0)))
    }

    rig.step()
  }

  rig.expect_held(0.004)
}

test "a waiting plate is told of the power, then the speed, then the light, until it's ended" {
  (lag, exposure, why) = each(
    (5000.0, 120, Lock.face_too_dim),
    (5000.0, 100, Lock.seeking_speed),
    (0.0, 100, Lock.light_too_low),
  )

  var rig = Rig.with_equal_sweeps(12)
  rig.set_level(each(0..6), 15_050)
  rig.set_lag(lag)
  rig.discard_plate()
  rig.begin_plate(exposure)
  rig.turn(29)
  for _ in 0..11 * 6 {
    rig.step()
    expect rig.driver.status() == :waiting and rig.driver.lock() == why
  }

  rig.discard_plate()
  expect rig.driver.lock() == :locked
}
