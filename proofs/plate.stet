// What holds partway through a plate, so that it's a true one by the time that it's good.

part of plate

// The rows before the current one have been exposed truly, and the rest of those that were loaded
// are in their buffers.
spec fn Driver.is_on_course(self, plate: job.Job) -> Bool {
  @history.rows.size == plate.loaded
    and @history.lines.size == plate.row + Int(plate.phase is :exposing)
    and @history.is_in_order(@scanner.config)
    and @history.has_exposed(@scanner.config, plate.row)
    and (plate.row >= plate.loaded or @has_in_buffer(plate.row))
    and (plate.row + 1 >= plate.loaded or @has_in_buffer(plate.row + 1))
    and (not plate.is_moving() or @is_at_last_line(plate))
}

// The row's buffer holds it, and has just those of its strokes left that haven't been returned.
spec fn Driver.has_in_buffer(self, number: Int) -> Bool {
  row = @history.rows.get(number) else return false
  buffer = @buffers[number % 2]
  given = @history.lines.get(number)
    else return buffer.row == row and 2 * buffer.strokes_left == row.edges().size

  buffer.row == row
    and 2 * (given.strokes.size + buffer.strokes_left) == row.edges().size
    and row.starts_with(given.strokes, given.clock, @scanner.config.margin)
    and @active is some(active)
    and active.line == given.line
    and active.clock == given.clock
    and (not active.is_sent
      or row.is_exposed_by(given.strokes, given.clock, @scanner.config.margin))
}

// No sweep has begun since the last line's. A finished plate only moves on if its end pulse was
// missed.
spec fn Driver.is_at_last_line(self, plate: job.Job) -> Bool {
  @history.lines.last() is some(last)
    and @scanner.tracker is some(tracker)
    and tracker.number == 2 * last.line.face + Int(plate.phase is :between_rows)
    and (plate.row < plate.height or tracker.has_just_bridged())
}

// These are the powers of a plate's lines so far. The face under the beam still has its latest
// line's power, and each of the others has had at most its end pulse since its own.
spec fn can_go_on_smoothly(scanner: Scanner, exposure: Int, powers: [Int]) -> Bool {
  opaque

  tracker = scanner.tracker else return false
  every face in 0..scanner.config.faces {
    if latest_power(powers, scanner.config.faces, tracker.number / 2, face) is some(power) {
      if tracker.number == 2 * face {
        power == scanner.table.need(scanner.config, face, exposure)
      } else {
        scanner.table.just_had(scanner.config, face, exposure, power)
      }
    } else {
      true
    }
  }
}

spec fn latest_power(powers: [Int], faces: Int, last_face: Int, face: Int) -> Int? {
  lines_ago = last_face - face + if face > last_face { faces } else { 0 }
  powers.get(powers.size - 1 - lines_ago)
}

proof fn starts_smoothly(scanner: Scanner, sweep: Sweep, exposure: Exposure) {
  require scanner.is_under_way(sweep)

  spec power = scanner.table.need(scanner.config, sweep.face, exposure)
  claim can_go_on_smoothly(scanner, exposure, [power]) and is_smooth([power], scanner.config.faces)
}

proof fn goes_on_smoothly(
  before: Scanner,
  after: Scanner,
  event: Event,
  exposure: Exposure,
  powers: [Int],
) {
  require after.config == before.config, after.has_moved_on(before, event)
  require if event is :began(sweep) { after.is_under_way(sweep) }
  require can_go_on_smoothly(before, exposure, powers), is_smooth(powers, before.config.faces)
  claim match event {
    :began(sweep) => {
      longer = powers + [after.table.need(after.config, sweep.face, exposure)]
      can_go_on_smoothly(after, exposure, longer) and is_smooth(longer, before.config.faces)
    }
    :ended(_) | :nothing => can_go_on_smoothly(after, exposure, powers)
    :lost(_) => true
  }

  was = before.tracker else return
  now = after.tracker else return
  machine = before.config
  prove every face in 0..machine.faces {
    if latest_power(powers, machine.faces, was.number / 2, face) is some(power) {
      is_small_step(power, after.table.need(machine, face, exposure))
        and ((face == now.number / 2 and was.number != 2 * face and event is not :nothing)
          or after.table.just_had(machine, face, exposure, power))
    } else {
      true
    }
  } by {
    if latest_power(powers, machine.faces, was.number / 2, face) is some(power) {
      pulse_is_gentle(machine, before.table, after.table, now.number, face, exposure, power)
    }
  }
}
