fn lengths(clock: DotClock) -> List<u32> {
  List.filled_by(clock.span, dot => clock.tick_of(dot + 1) - clock.tick_of(dot))
}

test "spare ticks are spread along the line" {
  expect lengths(DotClock(32, 8)) == [4, 4, 4, 4, 4, 4, 4, 4]
  expect lengths(DotClock(34, 8)) == [4, 5, 4, 4, 4, 5, 4, 4]
  expect lengths(DotClock(36, 8)) == [5, 4, 5, 4, 5, 4, 5, 4]
}

test "the longest sweep ends on its last tick" {
  span = each(1, 3, 33_600, max_sweep_ticks - 1, max_sweep_ticks)
  expect DotClock(max_sweep_ticks, span).tick_of(span) == max_sweep_ticks
}
