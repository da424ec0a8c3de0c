import ./helpers { small }

// A turn in which one pulse has this level, and the rest are in the middle of the range.
fn turn_with(config: Config, level: u16, at: Int) -> LastTurn {
  middle = u16((Int(config.min_level) + config.max_level) / 2)
  var turn = LastTurn(config)
  for number in 0..12 {
    turn.add(0, if number == at { level } else { middle })
  }

  turn
}

test "every level needs half the tolerance of room, or a quarter of a narrow range" {
  (min_level, max_level, lowest, highest) = each<(u16, u16, u16, u16)>(
    (15_000, 19_000, 15_100, 18_900),
    (16_900, 17_100, 16_950, 17_050),
    (17_000, 17_000, 17_000, 17_000),
    (1, 65_534, 101, 65_434),
  )

  (config, at) = (Config { ..small, min_level, max_level }, each(0..12))
  expect turn_with(config, lowest - 1, at).light(config) == :too_low
  expect turn_with(config, each(lowest, highest), at).light(config) == :proper
  expect turn_with(config, highest + 1, at).light(config) == :too_high
}

test "a limit that no level can pass needs no room" {
  config = Config { ..small, max_level: 65_535 }
  expect turn_with(config, each(0, 65_535), 3).light(config) == :proper
}

test "a level counts until its own pulse is seen again" {
  config = Config { ..small, min_level: 15_000 }
  var turn = turn_with(config, 15_000, 11)
  for number in 0..24 {
    expect turn.light(config) == :too_low
    turn.add(0, if number == 11 { none } else { 17_000 })
  }

  expect turn.light(config) == :proper
}

test "a turn may be off by three quarters of its tolerance, rounded up" {
  (turn_tolerance, most_error) = each((6000, 4500), (73, 55))
  (config, beyond) = (Config { ..small, turn_tolerance }, each(0, 1))
  var turn = LastTurn(config)
  for number in 0..12 { turn.add(1000 + number * 500_000, 17_000) }
  turn.add(6_001_000 + each(-1, 1) * (most_error + beyond), each(17_000, none))
  expect turn.is_well_at_speed(config) == (beyond == 0)
}
