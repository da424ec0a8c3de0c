import ./helpers { small }

expect small.error() is none
expect small.row_bytes() == 13

test "a machine that can't work is refused, with the reason" {
  expect Config { ..small, turn_tolerance: 187_501 }.error() == :turn_tolerance_too_wide
  expect Config { ..small, turn_tolerance: 71 }.error() == :turn_tolerance_too_narrow
  expect Config { ..small, sweep_ticks: 999_900 }.error() == :pulses_too_close
  expect Config { ..small, faces: 9 }.error() == :pulses_too_close
  expect Config { ..small, span: 350_001 }.error() == :clock_too_slow
  expect Config { ..small, margin: 4 }.error() == :image_too_near_sensor
  expect Config { ..small, margin: 35_000 - 104 }.error() == :image_too_near_sensor
  expect Config { ..small, width: 40_000 }.error() == :image_too_near_sensor
  expect Config { ..small, max_power: 29_999 }.error() == :power_above_limit
}

test "a machine that's just within the limits is accepted" {
  expect Config { ..small, turn_tolerance: each(72, 187_500) }.error() is none
  expect Config { ..small, span: 350_000 }.error() is none
  expect Config { ..small, margin: 5, width: 34_990 }.error() is none
  expect Config { ..small, max_power: 30_000 }.error() is none
}

expect small.min_level == 0 and small.max_level == 65_534

test "a range of levels needs at least one in it, which is checked after the power" {
  empty = Config { ..small, min_level: 17_001, max_level: 17_000 }
  expect empty.error() == :level_range_empty
  expect Config { ..empty, min_level: 17_000 }.error() is none
  expect Config { ..empty, max_power: 29_999 }.error() == :power_above_limit
}

expect small.reference_level is none

test "a reference level has to be in the range, and above 0" {
  ranged = Config { ..small, min_level: 15_000, max_level: 19_000 }
  expect Config { ..ranged, reference_level: each(15_000, 19_000) }.error() is none
  refused = each(
    Config { ..ranged, reference_level: 14_999 },
    Config { ..ranged, reference_level: 19_001 },
    Config { ..small, reference_level: 0 },
  )

  expect refused.error() == :reference_out_of_range
}

test "the reference level is checked after everything else" {
  empty = Config { ..small, min_level: 17_001, max_level: 17_000, reference_level: 17_000 }
  expect empty.error() == :level_range_empty
  expect Config { ..small, reference_level: 0, max_power: 29_999 }.error() == :power_above_limit
}
