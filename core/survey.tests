import ./helpers { pulses_of, small, unequal }
import ../simulator { Face, Mirror }

fn survey_of(pulses: [Pulse]) -> Survey {
  var survey = Survey(small)
  for pulse in pulses { survey.add(small, pulse) }
  survey
}

fn is_ever_steady(take mirror: Mirror) -> Bool {
  var survey = Survey(small)
  for pulse in pulses_of(edit mirror, 200) {
    survey.add(small, pulse)
    if survey.is_steady(small) { return true }
  }

  false
}

test "two turns show a steady speed, and ten fill the survey" {
  var mirror = Mirror(small, unequal)
  pulses = pulses_of(edit mirror, 61)
  expect not survey_of(pulses[..24]).is_steady(small) and survey_of(pulses[..25]).is_steady(small)
  expect not survey_of(pulses[..120]).is_full() and survey_of(pulses[..121]).is_full()
  expect survey_of(pulses[1..9]).run() == pulses[2..9]
}

test "a run never spans missed pulses, even if the faces are all alike" {
  var mirror = Mirror(small, List.filled(6, Face {}))
  pulses = pulses_of(edit mirror, 40)
  from = each(1..30)
  to = from + each(1, 2, 3, 4, 12)
  expect survey_of(pulses[..from] + pulses[to..]).run() == pulses[to.round_up(2)..]
}

test "a run never holds a stray pulse" {
  var mirror = Mirror(small, unequal)
  var pulses = pulses_of(edit mirror, 40)
  at = each(1..30)
  stray = Pulse { sensor: each(:start, :end), time: pulses[at].time - 100_000, level: 18_000 }
  pulses.insert(at, stray)
  survey = survey_of(pulses)
  expect not survey.run().has(stray) and survey.run().size >= 78 - at
}

test "a pulse may differ from the last turn's by twice the tolerances, and no more" {
  var mirror = Mirror(small, unequal)
  var pulses = pulses_of(edit mirror, 10)
  (late, brighter, is_kept) = each((48, 400, true), (49, 0, false), (0, 401, false))
  sign = each(-1, 1)
  pulses[19].time += sign * late
  pulses[19].level = u16(sign * brighter + pulses[19].level)
  expect survey_of(pulses).run().size == if is_kept { 20 } else { 0 }
}

test "the speed has to be within its tolerance" {
  (speed, is_right) = each((0.9989, false), (0.9991, true), (1.0009, true), (1.0011, false))
  var mirror = Mirror(small, unequal)
  mirror.speed = speed
  mirror.target_speed = speed
  expect is_ever_steady(mirror) == is_right
}

test "a motor that wanders quickly isn't steady, though it stays in range" {
  var mirror = Mirror(small, unequal)
  var survey = Survey(small)
  for sweep in 0..200 {
    mirror.speed = if sweep % 14 < 7 { 1.0002 } else { 0.9998 }
    for pulse in mirror.next_sweep().pulses { survey.add(small, pulse) }
    expect not survey.is_steady(small)
  }
}

test "a pattern that doesn't repeat with each turn isn't steady" {
  var mirror = Mirror(small, unequal)
  var survey = Survey(small)
  for sweep in 0..200 {
    mirror.faces[2].reflectivity = if sweep % 12 < 6 { 0.85 } else { 0.8 }
    for pulse in mirror.next_sweep().pulses { survey.add(small, pulse) }
    expect not survey.is_steady(small)
  }
}

test "a change of speed only breaks a run whose last turn wasn't all accepted" {
  var mirror = Mirror(small, unequal), survey = Survey(small)
  var pulses = pulses_of(edit mirror, 20)
  pulses[39].time += 49
  (unaccepted, is_kept) = each((25, true), (26, false), (39, false))
  for at, pulse in pulses { survey.add(small, pulse, is_accepted: at != unaccepted) }
  expect survey.run().size == if is_kept { 40 } else { 0 }
}
