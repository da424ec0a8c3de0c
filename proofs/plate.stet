// What holds partway through a plate, so that it's a true one by the time that it's good.

part of plate

// The rows before the current one have been exposed truly, and the rest of those that were loaded
// are in their buffers.
spec fn Driver.is_on_course(self, plate: job.Job) -> Bool {
  @history.rows.size == plate.loaded
    and @history.lines.size == plate.row + Int(plate.phase is :exposing)
    and @history.is_in_order(@scanner.config)
    and @history.has_exposed(@scanner.config, plate.row)
    and (plate.row >= plate.loaded or @has_in_buffer(plate.row))
    and (plate.row + 1 >= plate.loaded or @has_in_buffer(plate.row + 1))
    and (not plate.is_moving() or @is_at_last_line(plate))
}

// The row's buffer holds it, and has just those of its strokes left that haven't been returned.
spec fn Driver.has_in_buffer(self, number: Int) -> Bool {
  row = @history.rows.get(number) else return false
  buffer = @buffers[number % 2]
  given = @history.lines.get(number)
    else return buffer.row == row and 2 * buffer.strokes_left == row.edges().size

  buffer.row == row
    and 2 * (given.strokes.size + buffer.strokes_left) == row.edges().size
    and row.starts_with(given.strokes, given.clock, @scanner.config.margin)
    and @exposure is some(exposure)
    and exposure.line == given.line
    and exposure.clock == given.clock
    and (not exposure.is_sent
      or row.is_exposed_by(given.strokes, given.clock, @scanner.config.margin))
}

// No sweep has begun since the last line's. A finished plate only moves on if its end pulse was
// missed.
spec fn Driver.is_at_last_line(self, plate: job.Job) -> Bool {
  @history.lines.last() is some(last)
    and @scanner.tracker is some(tracker)
    and tracker.number == 2 * last.line.face + Int(plate.phase is :between_rows)
    and (plate.row < plate.height or tracker.has_just_bridged())
}
