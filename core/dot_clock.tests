fn lit_lengths(clock: DotClock) -> List<Int> {
  List.filled_by(clock.span, dot => clock.lit_ticks(dot + 1) - clock.lit_ticks(dot))
}

fn dark_lengths(clock: DotClock) -> List<Int> {
  List.filled_by(clock.span, dot => clock.dark_ticks(dot + 1) - clock.dark_ticks(dot))
}

test "spare ticks are spread along the line" {
  expect lit_lengths(DotClock(32, 8)) == [4, 4, 4, 4, 4, 4, 4, 4]
  expect lit_lengths(DotClock(34, 8)) == [4, 5, 4, 4, 4, 5, 4, 4]
  expect lit_lengths(DotClock(36, 8)) == [5, 4, 5, 4, 5, 4, 5, 4]
  expect dark_lengths(DotClock(34, 8)) == [4, 4, 5, 4, 4, 4, 5, 4]
  expect dark_lengths(DotClock(36, 8)) == [4, 5, 4, 5, 4, 5, 4, 5]
}

test "the longest sweep ends on its last tick, however many of its dots are lit" {
  span = each(1, 3, 33_600, max_sweep_ticks - 1, max_sweep_ticks)
  (clock, lit) = (DotClock(max_sweep_ticks, span), each(0, 1, span / 2, span))
  expect clock.lit_ticks(lit) + clock.dark_ticks(span - lit) == max_sweep_ticks
}
