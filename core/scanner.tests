import ./helpers { pulses_of, small, unequal }
import ../simulator { Face, Mirror }

// Runs one sweep, and returns it if the scanner reported it.
fn Scanner.step(edit self, edit mirror: Mirror) -> Sweep? {
  var began: Sweep? = none
  for pulse in mirror.next_sweep().pulses {
    while @deadline() is some(deadline) and deadline <= pulse.time { _ = @on_deadline() }
    if @on_pulse(pulse) is :began(sweep) { began = sweep }
  }

  began
}

// Returns how many sweeps went by before the first that was reported, and that one.
fn Scanner.wait(edit self, edit mirror: Mirror) -> (Int, Sweep)? {
  for count in 0..500 {
    if @step(edit mirror) is some(sweep) { return (count, sweep) }
  }

  none
}

test "it locks on the speed, and then on the faces" {
  var scanner = Scanner(small), mirror = Mirror(small, unequal)
  for sweep in 0..80 {
    expect (scanner.step(edit mirror) is none) == (sweep < 66)
    expect scanner.lock()
      == if sweep < 12 { :seeking_speed } else if sweep < 66 { :seeking_faces } else { :locked }
  }
}

test "after an outage of any length, it recognizes the faces that it measured" {
  var scanner = Scanner(small), mirror = Mirror(small, unequal)
  expect scanner.wait(edit mirror) is some((66, Sweep { face: 0, .. }))
  outage = each(1..15)
  for _ in 0..outage { _ = mirror.next_sweep() }
  expect scanner.wait(edit mirror) is some((18, sweep)) and sweep.face == (67 + outage + 18) % 6
}

test "faces that can't be told apart are measured again, and not guessed" {
  var scanner = Scanner(small), mirror = Mirror(small, List.filled(6, Face {}))
  _ = scanner.wait(edit mirror)
  for _ in 0..4 { _ = mirror.next_sweep() }
  expect scanner.wait(edit mirror) is some((66, _))
}

test "a face that gets dirty is measured again" {
  var scanner = Scanner(small), mirror = Mirror(small, unequal)
  _ = scanner.wait(edit mirror)
  mirror.faces[1].reflectivity = 0.7
  expect scanner.step(edit mirror) is none and scanner.lock() == :seeking_speed
  expect scanner.wait(edit mirror) is some((66, _))
  sweeps = List.filled_by(6, _ => scanner.step(edit mirror))
  powers = sweeps.map(sweep => scanner.correction(sweep?.face else -1)?.power else 0)
  expect powers.max() == 35_711
}

test "after a wrong time or level, the faces are measured again, though they'd still fit" {
  var scanner = Scanner(small), mirror = Mirror(small, unequal)
  _ = scanner.wait(edit mirror)
  (stretch, dimming) = each((-40.0, 0.0), (40.0, 0.0), (0.0, 0.015))
  mirror.faces[1].stretch += stretch
  mirror.faces[1].reflectivity -= dimming
  _ = scanner.step(edit mirror)
  mirror.faces = unequal
  _ = scanner.step(edit mirror)
  expect scanner.lock() == :seeking_speed and scanner.correction(0) is none
  expect scanner.wait(edit mirror) is some((65, _))
}

test "after a wrong speed, the table is kept and the faces are recognized" {
  var scanner = Scanner(small), mirror = Mirror(small, unequal)
  _ = scanner.wait(edit mirror)
  while scanner.lock() == :locked {
    mirror.speed -= 5e-6
    mirror.target_speed = mirror.speed
    _ = scanner.step(edit mirror)
  }

  expect mirror.speed < 0.99901 and scanner.correction(0) is not none
  mirror.speed = 1.0
  mirror.target_speed = 1.0
  expect scanner.wait(edit mirror) is some((count, _)) and count < 24
}

// Slows the mirror gently until the lock is lost, and then puts it back to its proper speed.
fn Scanner.lose_speed(edit self, edit mirror: Mirror) {
  while @lock() == :locked {
    mirror.speed -= 1e-5
    mirror.target_speed = mirror.speed
    _ = @step(edit mirror)
  }

  (mirror.speed, mirror.target_speed) = (1.0, 1.0)
}

test "a wrong speed only costs the table if the faces were recognized since it was measured" {
  config = Config { ..small, turn_tolerance: 600 }
  var scanner = Scanner(config), mirror = Mirror(config, unequal)
  _ = scanner.wait(edit mirror)
  scanner.lose_speed(edit mirror)
  expect scanner.wait(edit mirror) is some((count, _)) and count < 24
  is_measured_again = each(true, false)
  if is_measured_again {
    for _ in 0..60 { _ = scanner.step(edit mirror) }
  }

  scanner.lose_speed(edit mirror)
  expect (scanner.correction(0) is not none) == is_measured_again
}

test "a face that dims slowly is followed, under the same number, until it's too dim" {
  var scanner = Scanner(small), mirror = Mirror(small, unequal)
  _ = scanner.wait(edit mirror)
  var number = 67, power: u16 = 0
  while scanner.step(edit mirror) is some(sweep) {
    expect sweep.face == number % 6 and mirror.faces[4].reflectivity > 0.6
    if sweep.face == 4 { power = scanner.table.power(4) }
    mirror.faces[4].reflectivity -= 5e-5
    number += 1
  }

  expect scanner.lock() == :face_too_dim and 39_800 < power <= 40_000
}

test "the sweep that has the table measured again gets its timing from the new one" {
  var scanner = Scanner(small), mirror = Mirror(small, unequal)
  _ = scanner.wait(edit mirror)
  for edit face in mirror.faces { face.stretch += 8.0 }
  for _ in 0..70 {
    before = scanner.correction(1)
    [start, end] = mirror.next_sweep().pulses else panic("a sweep has two pulses")
    :began(sweep) = scanner.on_pulse(start) else panic("the lock was lost")
    turn_ticks = scanner.tracker?.turn_ticks else 0
    expect sweep.ticks == scanner.table.ticks_after(2 * sweep.face, turn_ticks)
    if scanner.correction(1) != before { return }
    _ = scanner.on_pulse(end)
  }

  panic("the table was never measured again")
}

test "a face that only just fits the table is measured again before the lock" {
  var scanner = Scanner(small), mirror = Mirror(small, unequal)
  _ = scanner.wait(edit mirror)
  for _ in 0..5 { _ = mirror.next_sweep() }
  mirror.faces[1].stretch += 18.0
  expect scanner.wait(edit mirror) is some((count, _)) and 60 < count <= 66
  expect scanner.correction(1)?.sweep_ticks == 700_078
}

test "it doesn't lock while a face is too dim, and does once that's cleaned" {
  var scanner = Scanner(small), mirror = Mirror(small, unequal)
  mirror.faces[3].reflectivity = 0.3
  expect scanner.wait(edit mirror) is none and scanner.lock() == :face_too_dim
  mirror.faces[3].reflectivity = 0.9
  expect scanner.wait(edit mirror) is not none and scanner.lock() == :locked
}

test "it doesn't lock on a mirror with another number of faces" {
  var scanner = Scanner(small), mirror = Mirror(small, (unequal + unequal)[..each(5, 7, 8)])
  expect scanner.wait(edit mirror) is none and scanner.lock() == :seeking_speed
}

const ranged = Config { ..small, min_level: 15_000, max_level: 19_000 }

test "after a level outside the range, the faces are measured again, though they'd still fit" {
  var scanner = Scanner(ranged), mirror = Mirror(ranged, unequal)
  _ = scanner.wait(edit mirror)
  mirror.faces[3].reflectivity = 0.951
  for _ in 0..3 { _ = scanner.step(edit mirror) }
  expect scanner.lock() == :seeking_speed and scanner.correction(0) is none
  mirror.faces = unequal
  expect scanner.wait(edit mirror) is some((count, _)) and 66 <= count <= 78
}

test "faces aren't recognized by light that's outside the range, though they'd fit" {
  var scanner = Scanner(ranged), mirror = Mirror(ranged, unequal)
  _ = scanner.wait(edit mirror)
  for _ in 0..each(1..7) { _ = mirror.next_sweep() }
  mirror.faces[4].reflectivity = 0.749
  for _ in 0..100 {
    expect scanner.step(edit mirror) is none and scanner.tracker is none
  }
}

test "one pulse outside the range keeps its whole survey out of the table" {
  config = Config { ..small, min_level: 18_000, max_level: 18_000 }
  var scanner = Scanner(config), mirror = Mirror(config, List.filled(6, Face {}))
  var pulses = pulses_of(edit mirror, 61)
  pulses[each(0..121)].level = each(17_999, 18_001)
  for pulse in pulses {
    _ = scanner.on_pulse(pulse)
    expect scanner.correction(0) is none
  }
}

const holding = Config { ..ranged, reference_level: 17_000 }

// Gives the scanner the next sweep's start pulse at this level, and returns what that did.
fn Scanner.start_at(edit self, edit mirror: Mirror, level: u16) -> Event {
  [start, end] = mirror.next_sweep().pulses else panic("a sweep has two pulses")
  event = @on_pulse(Pulse { ..start, level })
  _ = @on_pulse(end)
  event
}

test "the light is followed from the lock on, though there's no plate" {
  var scanner = Scanner(holding), mirror = Mirror(holding, List.filled(6, Face {}))
  for _ in 0..61 { _ = scanner.step(edit mirror) }
  for edit face in mirror.faces { face.reflectivity = 0.896 }
  for _ in 0..5 { _ = scanner.step(edit mirror) }
  expect scanner.lock() == :seeking_faces and scanner.correction(each(0..6))?.power == 28_333
  for _ in 0..2 { _ = scanner.step(edit mirror) }
  expect scanner.lock() == :locked and scanner.correction(1)?.power == 28_349
  expect scanner.correction(2)?.power == 28_333
}

test "faces are recognized by the levels that they were followed to" {
  var scanner = Scanner(holding), mirror = Mirror(holding, unequal)
  _ = scanner.wait(edit mirror)
  for _ in 0..600 {
    mirror.faces[0].reflectivity -= 5e-5
    for pulse in mirror.next_sweep().pulses { _ = scanner.on_pulse(pulse, :writing(100)) }
  }

  _ = mirror.next_sweep()
  expect scanner.wait(edit mirror) is some((18, _))
}

test "a loss that the tracker finds wins over running out of power" {
  config = Config { ..holding, min_level: 17_800, reference_level: 18_000, max_power: 30_304 }
  var scanner = Scanner(config), mirror = Mirror(config, List.filled(6, Face {}))
  _ = scanner.wait(edit mirror)

  // At this level, the faces have just enough power.
  for _ in 0..1200 {
    for edit face in mirror.faces { face.reflectivity = max(face.reflectivity - 2e-5, 0.891) }
    for pulse in mirror.next_sweep().pulses { _ = scanner.on_pulse(pulse, :writing(100)) }
  }

  expect scanner.correction(0)?.power == 30_303
  (level, loss) = each(
    (17_800, Loss.out_of_power),
    (17_799, Loss.level_out_of_range),
    (17_619, Loss.level_changed),
  )
  expect scanner.start_at(edit mirror, u16(level)) == :lost(loss)
}

test "no sweep begins at a pulse that's beyond the tolerance of the table that it completes" {
  var scanner = Scanner(holding), mirror = Mirror(holding, List.filled(6, Face {}))
  _ = scanner.wait(edit mirror)

  // The next survey begins at sweep 61, and ends ten turns later. Face 1 is dim for most of it.
  for sweep in 67..121 {
    _ = scanner.start_at(edit mirror, if sweep % 6 == 1 { 17_800 } else { 18_000 })
  }

  (level, is_near) = each((18_000, true), (18_001, false))
  expect (scanner.start_at(edit mirror, u16(level)) is :began(_)) == is_near
  expect (scanner.lock() == :locked) == is_near
}

test "a fading face runs out of power sooner at a high exposure, and no later at a low one" {
  config = Config { ..holding, reference_level: 18_000, max_power: 33_500 }
  var scanner = Scanner(config), mirror = Mirror(config, List.filled(6, Face {}))
  _ = scanner.wait(edit mirror)
  (exposure, last_power) = each((110, 30_454), (100, 33_500), (50, 33_500))
  var power = 0
  for _ in 0..6000 {
    mirror.faces[2].reflectivity -= 2e-5
    for pulse in mirror.next_sweep().pulses {
      power = scanner.correction(2)?.power else 0
      if scanner.on_pulse(pulse, :writing(exposure)) is :lost(loss) {
        expect loss == :out_of_power and last_power - 3 <= power <= last_power
        return
      }
    }
  }

  panic("the lock was never lost")
}
