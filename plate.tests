import ./core/helpers { pulses_of, small, unequal }
import ./simulator { Mirror }

// The first and last of the 100 dots.
const row: List<u8> = [0x80, 0, 0, 0, 0, 0, 0, 0, 0, 0, 0, 0, 0x10]

// A driver that's locked, with a plate begun and its first row loaded. Face 1 comes next.
fn ready(height: Height) -> (Driver, List<Pulse>) {
  var driver = Driver(small), mirror = Mirror(small, unequal)
  for sensed in pulses_of(edit mirror, 67) { _ = driver.on_pulse(sensed) }
  driver.begin_plate(height)
  driver.load_row(row)
  (driver, pulses_of(edit mirror, 10))
}

fn Driver.fetch(edit self, now: Time, room: Size = 8) -> List<Stroke> {
  var out = List.filled(room, Stroke {})
  out.truncate(@next_strokes(now, edit out))
  out
}

expect Driver(Config { ..small, power: 50_000 }) fails :power_above_limit

test "a row is exposed with its face's timing and power" {
  var (driver, pulses) = ready(1)
  expect driver.lock() == :locked and driver.status() == :waiting
  expect driver.on_pulse(pulses[0]) == Line { row: 0, face: 1, start: 67_150_120, power: 31_873 }

  // This face's sweep is 60 ticks long, and the image is 97% of the way along it.
  expect driver.fetch(pulses[0].time)
    == [Stroke { on: 680_058, off: 680_078 }, Stroke { on: 682_038, off: 682_058 }]
  expect driver.fetch(pulses[0].time).is_empty() and driver.status() == :writing
  expect driver.on_pulse(pulses[1]) is none and driver.status() == :good
  driver.end_plate()
  expect driver.status() == :no_plate
}

test "the correction table can be read once it's measured" {
  (driver, _) = ready(1)
  expect driver.correction(1) == Correction { sweep_ticks: 700_060, power: 31_873 }
  expect driver.correction(each(-1, 6)) is none and Driver(small).correction(0) is none
}

test "calls out of turn are refused" {
  var driver = Driver(small)
  expect driver.load_row(row) fails Refusal.no_plate
  expect driver.end_plate() fails Refusal.no_plate
  driver.begin_plate(3)
  expect driver.begin_plate(3) fails :plate_not_ended
  expect driver.load_row(List.filled(each(0, 12, 14), u8(0))) fails Refusal.wrong_row_size
  for number in 0..2 {
    expect driver.wanted_row() == number
    driver.load_row(row)
  }

  expect driver.load_row(row) fails Refusal.no_row_wanted
}

test "a late row is reported by every way of asking" {
  var (driver, pulses) = ready(2)
  _ = driver.on_pulse(pulses[0])
  _ = driver.fetch(pulses[0].time)
  for sensed in pulses[1..] { expect driver.on_pulse(sensed) is none }
  expect driver.status() == :spoiled(Spoiled { row: 1, cause: :row_late })
  expect driver.load_row(row) fails Spoiled { row: 1, cause: :row_late }
  expect driver.begin_plate(1) fails :plate_not_ended
  expect driver.end_plate() fails Spoiled { row: 1, cause: :row_late }
  driver.begin_plate(1)
}

test "a stroke can be fetched up to its time, and no later" {
  var (driver, pulses) = ready(1)
  _ = driver.on_pulse(pulses[0])
  expect driver.fetch(pulses[0].time + 680_058, room: 1).size == 1
  expect driver.fetch(pulses[0].time + 682_039).is_empty()
  expect driver.end_plate() fails Spoiled { row: 0, cause: :strokes_late }
}

test "strokes that are never fetched spoil the plate" {
  var (driver, pulses) = ready(1)
  _ = driver.on_pulse(pulses[0])
  if each(true, false) { _ = driver.fetch(pulses[0].time, room: 1) }
  _ = driver.on_pulse(pulses[1])
  expect driver.end_plate() fails Spoiled { row: 0, cause: :strokes_late }
}

test "the timer begins a line whose start pulse is missed" {
  var (driver, pulses) = ready(2)
  driver.load_row(row)
  _ = driver.on_pulse(pulses[0])
  _ = driver.fetch(pulses[0].time)
  _ = driver.on_pulse(pulses[1])
  start = pulses[2].time
  expect driver.deadline() == start + 25 and driver.on_timer(start + 24) is none

  // A stray pulse may get in before the timer.
  stray = Pulse { sensor: :end, time: start + 25, level: 900 }
  line = if each(true, false) { driver.on_timer(start + 25) } else { driver.on_pulse(stray) }
  expect line == Line { row: 1, face: 2, start, power: 30_003 }
  expect driver.on_timer(start + 26) is none and driver.fetch(start + 26).size == 2
  _ = driver.on_pulse(pulses[3])
  expect driver.status() == :good
}

test "the timer notices that the pulses have stopped" {
  var (driver, pulses) = ready(2)
  driver.load_row(row)
  _ = driver.on_pulse(pulses[0])
  _ = driver.fetch(pulses[0].time)
  expect driver.on_timer(1 << 62) is none and driver.deadline() is none
  expect driver.end_plate() fails Spoiled { row: 1, cause: :lock_lost(:pulses_missed) }
}

// A plate whose only row has been sent, but whose end pulse was missed. A start pulse comes next.
fn unconfirmed() -> (Driver, Pulse) {
  var (driver, pulses) = ready(1)
  _ = driver.on_pulse(pulses[0])
  _ = driver.fetch(pulses[0].time)
  _ = driver.on_timer(pulses[1].time + 25)
  (driver, pulses[2])
}

test "a plate isn't good until a pulse has come on time after its last row began" {
  var (driver, next) = unconfirmed()
  expect driver.status() == :writing
  match each(0..4) {
    0 => expect driver.on_pulse(next) is none and driver.status() == :good
    1 => {
      _ = driver.on_pulse(Pulse { ..next, time: next.time - 25 })
      expect driver.status() == :writing
    }
    2 => {
      _ = driver.on_timer(next.time + 25)
      expect driver.end_plate() fails Spoiled { row: 1, cause: :lock_lost(:pulses_missed) }
    }
    else => expect driver.end_plate() fails Spoiled { row: 1, cause: :stopped }
  }
}

// No pulses lead here, since the scanner doesn't bridge two in a row. The verdict shouldn't depend
// on that, so a sweep that was really seen is passed off as a bridged one.
test "a bridged start pulse doesn't vouch for the last row" {
  (driver, next) = unconfirmed()
  var Driver { scanner, job, active, history, .. } = take driver
  :began(sweep) = scanner.on_pulse(next, :writing(100)) else panic("the lock was lost")
  is_seen = each(false, true)
  event = Event.began(Sweep { ..sweep, is_seen })
  expect advance_plate(event, scanner, edit job, edit active, edit history) is none
  expect job?.phase == if is_seen { :good } else { :between_rows }
}

test "a plate that has had no line isn't spoiled by a sweep that's already over" {
  var (driver, pulses) = ready(1)
  _ = driver.on_pulse(Pulse { sensor: :end, time: pulses[0].time - 1000, level: 900 })
  line = match each(0..4) {
    0 => driver.on_timer(pulses[1].time + 25)
    1 => driver.on_pulse(pulses[1])
    2 => driver.on_pulse(Pulse { ..pulses[0], time: pulses[0].time + 25 })
    else => driver.on_pulse(pulses[4])
  }

  expect line is none and driver.status() == :waiting
}

test "a plate isn't begun on a start pulse that hasn't come" {
  var (driver, pulses) = ready(1)
  _ = driver.on_pulse(Pulse { sensor: :end, time: pulses[0].time - 1000, level: 900 })

  // The mirror may have stopped or been jolted. At the later time, the first dot has gone by too.
  expect driver.on_timer(pulses[0].time + each(25, 690_000)) is none
  _ = driver.on_timer(1 << 62)
  expect driver.status() == :waiting
}

test "a plate whose first start pulse is missed begins at the next" {
  var (driver, pulses) = ready(2)
  expect driver.on_timer(pulses[0].time + 25) is none and driver.status() == :waiting
  _ = driver.on_pulse(pulses[1])
  expect driver.on_pulse(pulses[2])?.row == 0
}

test "a plate starts on a table that's twenty turns old, and not a tick older" {
  var driver = Driver(small), mirror = Mirror(small, unequal)
  pulses = pulses_of(edit mirror, 181)

  // The table is measured at pulse 120, and two missed pulses keep it from being measured again.
  for at, sensed in pulses[..360] {
    if at is not 201 | 303 { _ = driver.on_pulse(sensed) }
  }

  driver.begin_plate(1)
  driver.load_row(row)
  late = each(0, 1)
  time = pulses[120].time + 20 * small.turn_ticks + late
  expect (driver.on_pulse(Pulse { ..pulses[360], time }) is none) == (late == 1)
  expect driver.lock() == :locked and driver.status() == if late == 1 { :waiting } else { :writing }
}

test "ending a plate early stops it" {
  var (driver, pulses) = ready(2)
  _ = driver.on_pulse(pulses[0])
  expect driver.end_plate() fails Spoiled { row: 0, cause: :stopped }
  expect driver.fetch(pulses[0].time).is_empty()
  for sensed in pulses[1..] { expect driver.on_pulse(sensed) is none }
}
