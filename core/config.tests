import ./helpers { small }

expect small.error() is none
expect small.row_bytes() == 13

test "a machine that can't work is refused, with the reason" {
  expect Config { ..small, turn_tolerance: 187_501 }.error() == :turn_tolerance_too_wide
  expect Config { ..small, turn_tolerance: 71 }.error() == :turn_tolerance_too_narrow
  expect Config { ..small, sweep_ticks: 999_900 }.error() == :pulses_too_close
  expect Config { ..small, faces: 9 }.error() == :pulses_too_close
  expect Config { ..small, span: 350_001 }.error() == :clock_too_slow
  expect Config { ..small, margin: 4 }.error() == :image_too_near_sensor
  expect Config { ..small, margin: 35_000 - 104 }.error() == :image_too_near_sensor
  expect Config { ..small, width: 40_000 }.error() == :image_too_near_sensor
  expect Config { ..small, max_power: 29_999 }.error() == :power_above_limit
}

test "a machine that's just within the limits is accepted" {
  expect Config { ..small, turn_tolerance: each(72, 187_500) }.error() is none
  expect Config { ..small, span: 350_000 }.error() is none
  expect Config { ..small, margin: 5, width: 34_990 }.error() is none
  expect Config { ..small, max_power: 30_000 }.error() is none
}
