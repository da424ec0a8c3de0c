// What holds partway through a plate, so that it's a true one by the time that it's good.

part of plate

// Unless the plate is spoiled, the rows before the current one have been exposed truly, and the
// rest of those that were loaded are in their buffers.
spec fn has_true_rows(
  machine: Config,
  buffers: [RowBuffer; 2],
  current: Job?,
  active: ActiveLine?,
  history: History,
) -> Bool {
  plate = current else return true
  if plate.phase is :spoiled(_) { return true }
  history.rows.size == plate.loaded
    and history.lines.size == plate.row + Int(plate.phase is :exposing)
    and history.has_exposed(machine, plate.row)
    and (plate.row >= plate.loaded or is_in_buffer(machine, buffers, active, history, plate.row))
    and (plate.row + 1 >= plate.loaded
      or is_in_buffer(machine, buffers, active, history, plate.row + 1))
}

// The row's buffer holds it, and has just those of its strokes left that haven't been returned.
spec fn is_in_buffer(
  machine: Config,
  buffers: [RowBuffer; 2],
  active: ActiveLine?,
  history: History,
  number: Int,
) -> Bool {
  row = history.rows.get(number) else return false
  buffer = buffers[number % 2]
  given = history.lines.get(number)
    else return buffer.row == row and 2 * buffer.strokes_left == row.edges().size

  buffer.row == row
    and 2 * (given.strokes.size + buffer.strokes_left) == row.edges().size
    and row.starts_with(given.strokes, given.clock, machine.margin)
    and active is some(under_beam)
    and under_beam.line == given.line
    and under_beam.clock == given.clock
    and (not under_beam.is_sent or row.is_exposed_by(given.strokes, given.clock, machine.margin))
}

// Unless the plate is spoiled, its lines have been on one face after another, and no sweep has
// begun since the last one's. A finished plate only moves on if its end pulse was missed.
spec fn is_in_step(scanner: Scanner, current: Job?, history: History) -> Bool {
  plate = current else return true
  if plate.phase is :spoiled(_) { return true }
  history.is_in_order(scanner.config)
    and history.lines.size == plate.row + Int(plate.phase is :exposing)
    and (not plate.is_moving()
      or (history.lines.last() is some(last)
        and scanner.tracker is some(tracker)
        and tracker.number == 2 * last.line.face + Int(plate.phase is :between_rows)
        and (plate.row < plate.height or tracker.has_just_bridged())))
}

// Whether the event tells the plate all that it needs of how the scanner has moved on.
spec fn leads_on(before: Scanner, scanner: Scanner, event: Event, current: Job?) -> Bool {
  scanner.config == before.config
    and (current?.is_moving() != true or scanner.has_moved_on(before, event))
}

// A line only begins at its own start pulse. Otherwise the one under the beam goes on, or ends, and
// it can't end well unsent.
spec fn Driver.has_kept_line_or_begun(self, before: Driver, sensed: Pulse, begun: Line?) -> Bool {
  if begun is some(line) {
    sensed.sensor is :start and line.start == sensed.time and before.active is none
  } else if @active is not none {
    @active == before.active and @history == before.history
  } else {
    before.active?.is_sent != false or @status() is :spoiled(_)
  }
}

// A plate only starts or becomes good at an accepted pulse, and only stops waiting with a first
// line that it's fit for.
spec fn Driver.has_earned_status(self, before: Driver, sensed: Pulse, begun: Line?) -> Bool {
  (@status() == before.status() or @status() is :spoiled(_) or @scanner.has_accepted(sensed))
    and if begun is some(line) {
      line.row > 0 or @is_fit_to_start(line)
    } else {
      before.status() is not :waiting or @status() is :waiting
    }
}

// The driver's scanner has moved on to `scanner`. If that begins a line, its power is a small step
// from that face's last.
proof fn powers_stay_smooth(driver: Driver, scanner: Scanner, event: Event) {
  require leads_on(driver.scanner, scanner, event, driver.job)
  require if event is :began(sweep) { scanner.is_under_way(sweep) }
  claim if driver.job is some(plate) and plate.is_moving() {
    is_smooth_after(scanner, event, plate.exposure, driver.history.powers())
  }

  claim if driver.job is some(plate) and plate.phase is :waiting and event is :began(_) {
    is_smooth_after(scanner, event, plate.exposure, driver.history.powers())
  }

  if driver.job is some(plate) and plate.is_moving() {
    goes_on_smoothly(driver.scanner, scanner, event, plate.exposure, driver.history.powers())
  }
}

// These are the powers of a plate's lines so far. The face under the beam still has its latest
// line's power, and each of the others has had at most its end pulse since its own.
spec fn can_go_on_smoothly(scanner: Scanner, exposure: Int, powers: [Int]) -> Bool {
  opaque

  tracker = scanner.tracker else return false
  every face in 0..scanner.config.faces {
    if latest_power(powers, scanner.config.faces, tracker.number / 2, face) is some(power) {
      if tracker.number == 2 * face {
        power == scanner.table.need(scanner.config, face, exposure)
      } else {
        scanner.table.just_had(scanner.config, face, exposure, power)
      }
    } else {
      true
    }
  }
}

spec fn latest_power(powers: [Int], faces: Int, last_face: Int, face: Int) -> Int? {
  lines_ago = last_face - face + if face > last_face { faces } else { 0 }
  powers.get(powers.size - 1 - lines_ago)
}

// Whether a plate with these powers so far is still smooth, once it has any line that's begun.
spec fn is_smooth_after(scanner: Scanner, event: Event, exposure: Int, powers: [Int]) -> Bool {
  match event {
    :began(sweep) => {
      longer = powers + [scanner.table.need(scanner.config, sweep.face, exposure)]
      can_go_on_smoothly(scanner, exposure, longer) and is_smooth(longer, scanner.config.faces)
    }
    :ended(_) | :nothing => can_go_on_smoothly(scanner, exposure, powers)
    :lost(_) => true
  }
}

proof fn goes_on_smoothly(
  before: Scanner,
  after: Scanner,
  event: Event,
  exposure: Exposure,
  powers: [Int],
) {
  require after.config == before.config, after.has_moved_on(before, event)
  require if event is :began(sweep) { after.is_under_way(sweep) }
  require can_go_on_smoothly(before, exposure, powers), is_smooth(powers, before.config.faces)
  claim is_smooth_after(after, event, exposure, powers)

  was = before.tracker else return
  now = after.tracker else return
  machine = before.config
  prove every face in 0..machine.faces {
    if latest_power(powers, machine.faces, was.number / 2, face) is some(power) {
      is_small_step(power, after.table.need(machine, face, exposure))
        and ((face == now.number / 2 and was.number != 2 * face and event is not :nothing)
          or after.table.just_had(machine, face, exposure, power))
    } else {
      true
    }
  } by {
    if latest_power(powers, machine.faces, was.number / 2, face) is some(power) {
      pulse_is_gentle(machine, before.table, after.table, now.number, face, exposure, power)
    }
  }
}
