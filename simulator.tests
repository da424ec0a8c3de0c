import ./core/helpers { small }

test "each face's flaws show in its pulses" {
  flawed = Face { delay: 40.0, stretch: -15.0, reflectivity: 0.5 }
  var mirror = Mirror(small, List.filled(5, Face {}) + [flawed])
  sweeps = List.filled_by(7, _ => mirror.next_sweep())
  expect sweeps.map(sweep => sweep.face) == [0, 1, 2, 3, 4, 5, 0]
  expect sweeps[5].pulses == [
    Pulse { sensor: :start, time: 5_150_040, level: 10_000 },
    Pulse { sensor: :end, time: 5_850_025, level: 10_000 },
  ]

  expect sweeps[6].pulses[0] == Pulse { sensor: :start, time: 6_150_000, level: 18_000 }
}

test "a realistic mirror starts slowly, and comes up to speed" {
  var mirror = Mirror.realistic(small, 1)
  sweeps = List.filled_by(300, _ => mirror.next_sweep())
  expect sweeps[6].start - sweeps[0].start > 9e6
  expect (sweeps[299].start - sweeps[293].start - 6e6).abs() < 400.0
}

test "a mirror that coasts to a stop gives no more pulses" {
  var mirror = Mirror(small, List.filled(6, Face {}))
  mirror.target_speed = 0.0
  for _ in 0..each(1000, 20_000) { _ = mirror.next_sweep() }
  expect mirror.next_sweep().pulses.is_empty()
}

test "a pulse from before the counter started is missed" {
  var mirror =
    Mirror(Config { ..small, sweep_ticks: 999_800 }, List.filled(6, Face { delay: -150.0 }))
  expect mirror.next_sweep().pulses.map(pulse => pulse.sensor) == [:end]
}
