// The driver's past never keeps a plate waiting without end (rule 13 of NOTES.md).

import ../plate { Config }
import ../simulator { Mirror }
import ./helpers/machines { FacePick, machine_with }
import ./helpers/rig { Mishap, Rig }

// Begins a plate, which starts at most thirty turns later than a new driver's on this mirror.
fn Rig.expect_start_like_new(edit self, height: Size) {
  var fresh = Rig(@mirror, height)
  wait = fresh.sweeps_to_start()
  expect not fresh.traces.is_empty()
  @rows = fresh.rows
  @discard_plate()
  @begin_plate()
  expect @sweeps_to_start() <= wait + 30 * @mirror.faces.size and not @traces.is_empty()
}

// A little beyond `timing_tolerance`, in ticks.
type Nudge = Int where -14 <= it <= 14

type Lag = Int where -74 <= it <= 74

type Episode =
  | plate(u8)
  | idle(u8)
  | pause(u8)
  | mishap(Mishap)
  | face_moves(FacePick, stretch: Nudge, delay: Nudge)
  | face_dims(FacePick, i8)
  | speed_changes(percent: Lag)
  | counter_restarts

type Episodes = List<Episode> where it.size <= 8

fn Rig.live_through(edit self, episode: Episode) {
  match episode {
    :plate(sweeps) => {
      @begin_plate()
      for _ in 0..sweeps { @step() }
      @discard_plate()
    }
    :idle(sweeps) => for _ in 0..sweeps { @step() }
    :pause(sweeps) => @pause(sweeps)
    :mishap(mishap) => @suffer(mishap)
    :face_moves(face, stretch, delay) => {
      @mirror.faces[face].stretch += F64(stretch)
      @mirror.faces[face].delay += F64(delay)
    }
    :face_dims(face, by) => @set_level(face, 17_000 - 2 * Int(by))
    :speed_changes(percent) => @set_lag(F64(@mirror.config.turn_tolerance * percent) / 100.0)
    :counter_restarts => {
      (speed, target_speed) = (@mirror.speed, @mirror.target_speed)
      @mirror = Mirror(@mirror.config, @mirror.faces)
      (@mirror.speed, @mirror.target_speed) = (speed, target_speed)
    }
  }
}

// From the least that's accepted to README's.
const turn_tolerances = [36, 40, 48, 60, 100, 6000]

type TolerancePick = Int where 0 <= it < turn_tolerances.size

test "after faces have moved a little during a pause, a used driver starts as a new one does" {
  (turn_tolerance, lag, stretches, delays) = each(
    (60, 40.0, [8, 0, 0, 0, 0, 0], [0, 0, 0, 0, 0, 0]),
    (36, 0.0, [8, 1, -7, -8, -1, 7], [0, 10, 10, 0, -10, -10]),
  )

  var rig = Rig.with_every_flaw(each(1..=6), 600, machine_with(6, turn_tolerance))
  rig.mirror.wander = 0.0
  rig.set_lag(lag)
  rig.run()
  rig.driver.end_plate()
  rig.pause(6000)
  for number, edit face in rig.mirror.faces {
    face.stretch += F64(stretches[number])
    face.delay += F64(delays[number])
  }

  rig.expect_start_like_new(3000)
  rig.run()
  rig.expect_held(0.002)
}

test "after the counter is set back between plates, a used driver starts as a new one does" {
  var rig = Rig.with_every_flaw(1, 3000)
  rig.run()
  rig.driver.end_plate()
  rig.mirror = Mirror(rig.mirror.config, rig.mirror.faces)
  rig.expect_start_like_new(8)
  rig.run()
  rig.expect_good()
}

test "between plates, a pulse from before the last one has the faces measured again" {
  var rig = Rig.with_equal_sweeps(12)
  rig.discard_plate()
  rig.turn(29)
  for _ in 0..each(0..66) { rig.step() }
  rig.step_with_backdated_pulse()
  expect rig.driver.lock() == :seeking_speed and rig.driver.correction(0) is none
  rig.begin_plate()
  expect 10 * 6 < rig.sweeps_to_start() <= 12 * 6
  rig.run()
  rig.expect_good()
}

// There's no noise, so a new driver's wait isn't a matter of luck, even with the least tolerance.
test "whatever a driver has been through, it starts a plate where a new one does" (
  tolerance: TolerancePick,
  lag: Lag,
  episodes: Episodes,
) {
  turn_tolerance = turn_tolerances[tolerance]
  var rig = Rig.with_unequal_sweeps(200, Config { ..machine_with(6, turn_tolerance), width: 64 })
  rig.live_through(:speed_changes(lag))
  rig.run()
  rig.discard_plate()
  for episode in episodes { rig.live_through(episode) }
  rig.expect_start_like_new(8)
}
