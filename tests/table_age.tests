// No plate starts on an old table, and none waits long for a new one (rules 4 and 10 of NOTES.md).

import ../core/helpers { small, unequal }
import ../plate { Sensor }
import ../simulator { Mirror, full_level }
import ./helpers/machines { FaceCount, machine_with, no_reference_machine }
import ./helpers/rig { Rig }

// The most by which the energy varies between lines, as a fraction.
fn Rig.ripple(self) -> F64 {
  var least = F64.infinity(), most = 0.0
  for trace in @traces {
    least = min(least, trace.energy)
    most = max(most, trace.energy)
  }

  most / least - 1.0
}

type Delay = plate(u8) | pause(u8) | idle(u8) | idle_with_misses(u8)

type Delays = List<Delay> where it.size <= 8

// The face's level falls by 2 in each turn, so a stripe shows how old the table is.
fn Rig.fade(edit self) { @mirror.faces[4].reflectivity -= 2.0 / 6.0 / full_level }

fn Rig.write_while_fading(edit self, height: Int) {
  @rows = List.filled(height, @rows[0])
  @driver.begin_plate(height)

  // The plate may wait eleven turns for a table, and twelve more if the fading loses the lock.
  for _ in 0..height + (11 + 12) * 6 {
    if not @is_busy() { break }
    @fade()
    @step()
  }

  // A table may be twenty turns old. It's an average over the ten before, and these rows take one.
  @driver.end_plate()
  @traces.truncate(6)
  expect @ripple() < (20.0 + 5.0 + 1.0) * 2.0 / 16_000.0
  @traces.clear()
}

fn expect_no_old_stripe(delays: [Delay]) {
  var rig = Rig.with_unequal_sweeps(1, small)
  rig.run()
  rig.end_good_plate()
  for delay in delays + [Delay.plate(0)] {
    match delay {
      :plate(rows) => rig.write_while_fading(6 + Int(rows))
      :pause(sweeps) | :idle(sweeps) | :idle_with_misses(sweeps) => for sweep in 0..sweeps {
        rig.fade()
        is_missed = delay is :idle_with_misses(_) and sweep % 25 == 0
        if delay is :pause(_) {
          rig.pause(1)
        } else {
          rig.step(if is_missed { [Sensor.end] } else { [] })
        }
      }
    }
  }
}

// Ends a good plate, and begins one of 8 rows, which starts within eleven turns and is good.
fn Rig.expect_prompt_next_plate(edit self) {
  @rows.truncate(8)
  @end_good_plate()
  @begin_plate()
  expect @sweeps_to_start() <= 11 * @mirror.faces.size
  @run()
  @expect_good()
}

// Locks with no wander and no plate, and stops at a sweep from which wander wouldn't make a jump.
fn Rig.lock_without_wander(edit self) {
  @mirror.wander = 0.0
  @discard_plate()
  for _ in 0..1000 { @step() }
  expect @driver.lock() == :locked
}

// In millionths of the speed for each sweep. At 5, the tracker's lag and the noise together
// can just pass the timing tolerance, which loses the lock whether or not the table is measured.
type Pull = Int where -5 <= it <= 5

type Pulls = List<(Pull, u8)> where 1 <= it.size <= 6

test "a second plate starts at once if the pulses never stopped" {
  var rig = Rig(Mirror.realistic(small, 7), 8)
  rig.run()
  for _ in 0..each(0, 1, 200) { rig.step() }
  rig.end_good_plate()
  rig.begin_plate()
  rig.step()
  expect rig.traces.size == 1
  rig.run()
  rig.expect_good()
}

test "a plate starts at once if the table was measured again after the last" {
  var rig = Rig.with_unequal_sweeps(200, no_reference_machine)
  rig.run()
  rig.turn(30)
  rig.end_good_plate()
  rig.begin_plate()
  rig.step()
  expect rig.traces.size == 1
}

test "after a short pause, a plate starts as soon as the faces are recognized" {
  var rig = Rig.with_unequal_sweeps(6, no_reference_machine)
  rig.run()
  rig.pause(6)
  rig.end_good_plate()
  rig.begin_plate()
  while rig.driver.lock() == :locked { rig.step() }
  for _ in 0..3 * 6 { rig.step() }
  expect rig.traces.size == 1
}

test "a face that dims a little is measured again between plates, and not during one" {
  var rig = Rig(Mirror(small, unequal), 200)
  rig.run(rows: 1)
  before = rig.driver.correction(4)
  rig.mirror.faces[4].reflectivity -= 0.004
  rig.run()
  expect rig.driver.status() == :good and rig.driver.correction(4) == before
  for _ in 0..130 { rig.step() }
  rig.end_good_plate()
  rig.begin_plate()
  rig.run()
  rig.expect_good(most_ripple: 0.0001)
}

test "small changes don't add up over plates that have no time between them" {
  var rig = Rig.with_unequal_sweeps(200, no_reference_machine)
  for _ in 0..2 {
    rig.run(rows: 1)
    rig.mirror.faces[4].reflectivity -= 0.006
    rig.run()
    rig.expect_good(most_ripple: 0.008)
    rig.end_good_plate()
    rig.begin_plate()
    for _ in 0..11 * 6 {
      if rig.traces.is_empty() { rig.step() }
      expect rig.driver.lock() == :locked
    }

    expect rig.traces.size == 1
  }
}

test "a face that dims during a pause leaves no stripe on the next plate" {
  var rig = Rig.with_unequal_sweeps(200, no_reference_machine)
  rig.run()
  rig.pause(1000 * 6)
  rig.mirror.faces[4].reflectivity = 0.846
  rig.end_good_plate()
  rig.begin_plate()
  rig.run()
  expect rig.ripple() < 0.0001
  rig.expect_good()
}

test "a plate waits for as long as missed pulses keep the table from being measured" {
  var rig = Rig.with_unequal_sweeps(200, no_reference_machine)
  rig.run()
  rig.end_good_plate()
  rig.begin_plate()
  for _ in 0..20 {
    rig.step([Sensor.end])
    rig.turn(2)
    expect rig.driver.lock() == :locked
  }

  rig.expect_blank()
  rig.turn(9)
  expect not rig.traces.is_empty()
  rig.run()
  rig.expect_good()
}

test "following the light doesn't make a table younger" {
  var rig = Rig.with_equal_sweeps(200)
  rig.run()
  rig.expect_good()
  rig.end_good_plate()
  rig.begin_plate()
  rig.turn(1)
  rig.expect_blank()
  expect rig.driver.lock() == :locked
  rig.turn(10)
  expect not rig.traces.is_empty()
  rig.run()
  rig.expect_good()
}

test "a table isn't taken to be young because the counter was set back" {
  var rig = Rig.with_unequal_sweeps(6, no_reference_machine)
  rig.run()
  rig.end_good_plate()
  rig.begin_plate()
  _ = rig.driver.on_timer(1 << 62)
  rig.mirror = Mirror(no_reference_machine, rig.mirror.faces)
  rig.mirror.faces[4].reflectivity = 0.846
  rig.run()
  rig.expect_good(most_ripple: 0.0001)
}

test "whatever came before it, a plate doesn't start with a stripe from long ago" (delays: Delays) {
  expect_no_old_stripe(delays)
}

test "a face that fades past its tolerance while a plate waits for a table doesn't spoil it" {
  expect_no_old_stripe([
    :idle_with_misses(197),
    :idle_with_misses(175),
    :idle_with_misses(170),
    :idle_with_misses(1),
  ])
}

test "with a motor that wanders, the plate after a long one starts within eleven turns" {
  (faces, wander, height) = each((16, 0.0003, 48_000), (8, 0.0004, 3000))
  var rig = Rig.with_every_flaw(1, height, machine_with(faces, faces * 1000))
  rig.lock_without_wander()
  rig.mirror.wander = wander
  rig.begin_plate()
  rig.run()
  rig.expect_prompt_next_plate()
}

test "however the speed moves under a locked driver, the next plate starts within eleven turns" (
  seed: u8,
  faces: FaceCount,
  pulls: Pulls,
  height: u8,
) {
  var rig = Rig.with_every_flaw(seed, 1 + Int(height), machine_with(faces, faces * 1000))
  rig.lock_without_wander()
  rig.begin_plate()

  // Each plate follows the last at once. The motor turns back at 0.7 of its tolerance.
  var waited = 0, direction = 1.0
  for (pull, turns) in pulls {
    for _ in 0..(10 + turns % 20) * faces {
      if (rig.mirror.speed + direction * F64(pull) / 1e6 - 1.0).abs() > 0.0007 { direction *= -1.0 }
      rig.mirror.speed += direction * F64(pull) / 1e6
      rig.mirror.target_speed = rig.mirror.speed
      rig.step()
      if rig.driver.lock() != :locked and pull.abs() == 5 { return }
      waited = if rig.traces.is_empty() { waited + 1 } else { 0 }
      expect rig.driver.lock() == :locked and waited < 11 * faces
      if not rig.is_busy() {
        rig.end_good_plate()
        rig.begin_plate()
      }
    }
  }
}
