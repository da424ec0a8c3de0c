// A spoiled plate is never called good, and no pulses crash the driver (rules 5 and 8 of NOTES.md).
// any_calls.tests tries every other kind of call.

import ../core/helpers { small, unequal }
import ../plate { Pulse, Sensor, Spoiled }
import ../simulator { Mirror }
import ./helpers/rig { Mishap, Rig, nearest }

test "a motor that's switched off spoils the plate" {
  var rig = Rig(Mirror.realistic(small, 1), 10)
  rig.run(rows: 3)
  rig.mirror.target_speed = 0.0
  for _ in 0..1000 { rig.step() }
  expect rig.driver.lock() == :seeking_speed
  expect rig.driver.end_plate() fails Spoiled { row: 4, cause: :lock_lost(:pulse_moved) }
}

test "a change that would show as a stripe spoils the plate" {
  var rig = Rig(Mirror.realistic(small, 5), 40)
  rig.run(rows: 10)
  edit face = rig.mirror.faces[each(0..6)]
  sign = each(-1.0, 1.0)
  match each(0..4) {
    0 => face.reflectivity += sign * 0.015
    1 => face.stretch += sign * 40.0
    2 => face.delay += sign * 40.0
    else => rig.mirror.speed += sign * 0.0002
  }

  rig.run()
  rig.expect_order()
  expect rig.driver.end_plate() fails Spoiled { cause: :lock_lost(_), .. }
}

test "a laser that fades during a plate spoils it, however slowly it fades" {
  var rig = Rig(Mirror.realistic(small, 6), 1000)
  rig.run(rows: 1)
  while rig.is_busy() {
    for edit face in rig.mirror.faces { face.reflectivity -= 2e-5 }
    rig.step()
  }

  expect rig.driver.end_plate() fails Spoiled { cause: :lock_lost(:level_changed), .. }
}

test "whatever goes wrong, a plate that's called good is good" (
  seed: u8,
  first: u8,
  mishaps: [Mishap],
) {
  var rig = Rig(Mirror.realistic(small, seed), 12)
  rig.mirror.speed = 1.0
  for _ in 0..80 - first % 80 { rig.play(rig.mirror.next_sweep()) }
  for mishap in mishaps { rig.suffer(mishap) }
  rig.run()
  rig.expect_order()
  expect not rig.is_busy()
  if rig.driver.status() is :good {
    if mishaps.any(mishap => mishap is :shift(_, _)) {
      // A sensor that lies by less than the tolerance is believed, and moves that line.
      expect rig.traces.size == 12
      for row, trace in rig.traces {
        expect trace.marks.sum(mark => nearest(mark.to - mark.from)) == rig.wanted_dots(row).size
      }
    } else {
      rig.expect_good()
    }
  }
}

test "no pulses can crash the driver" (noise: [(Sensor, u32, u16)], is_backward: Bool) {
  var rig = Rig(Mirror(small, unequal), 50)
  rig.run(rows: 3)
  var time = rig.traces[2].line.start
  for (sensor, gap, level) in noise {
    time = if is_backward { gap } else { time + gap }
    _ = rig.driver.on_pulse(Pulse { sensor, time, level })
  }

  expect rig.driver.status() is :writing | :spoiled(_)
}
