// Follows the mirror from pulse to pulse, once its faces are known.
//
// It goes by time and not by counting. It knows when each pulse is due, and moves on to the next
// whether or not that one came, so neither a missed pulse nor a stray one changes which face is
// which.

must not panic

import ./config { Config }
import ./face_table { FaceTable }
import ./pulse { Pulse, Sensor, Time, max_bridged_time, max_time, sensor_of, turn_limit }

// Why the mirror can't be followed any longer.
pub type Loss =
  | off_speed
  | pulses_missed
  | pulse_moved
  | level_changed
  | pulse_missed_again
  | level_out_of_range
  | out_of_power

Loss is Shown {
  fn text(self) -> Text {
    match self {
      :off_speed => "the mirror's speed left its range"
      :pulses_missed => "two pulses in a row were missed"
      :pulse_moved => "a pulse came at the wrong time"
      :level_changed => "a face's brightness changed"
      :pulse_missed_again => "the same pulse was missed for two turns running"
      :level_out_of_range => "a pulse's level was outside the proper range"
      :out_of_power => "a face needed more than max_power"
    }
  }
}

// What a pulse or a deadline did. After `lost`, the tracker is of no more use.
pub type Step = seen | bridged | ignored | lost(Loss)

// The estimate of the speed takes about this many pulses to settle.
const settling_pulses = 12

// The latest thing that a sensor did.
type Conduct = on_time | missed | strayed

pub type Tracker {
  // The latest pulse of the turn that the beam has passed, seen or not, and when that was.
  pub readonly number: Size,
  pub readonly time: Int,
  // When the next pulse should come.
  pub readonly due: Int,
  pub readonly turn_ticks: Int,
  conduct: [Conduct; 2] = [:on_time; 2],
  // The pulses that are still to be followed before the table can be trusted.
  unconfirmed: Size,
}
  // Only a pulse brings the lock nearer.
  claim every pub method except [on_pulse] { @unconfirmed == old @unconfirmed }

// The speed is a proper one, and the next pulse is due when the table says.
pub spec fn Tracker.follows(self, config: Config, table: FaceTable) -> Bool {
  @is_in_range(config)
    and table.faces() == config.faces
    and @due == @time + table.ticks_after(@number, @turn_ticks)
}

// Only a bridged pulse can be after the counter's last reading.
pub spec fn Tracker.is_in_range(self, config: Config) -> Bool {
  config.is_workable()
    and @number < 2 * config.faces
    and config.is_at_speed(@turn_ticks)
    and @unconfirmed <= pulses_to_confirm(config)
    and 0 <= @time <= if @has_just_bridged() { max_bridged_time } else { max_time }
}

pub spec fn Tracker.has_just_bridged(self) -> Bool { @conduct[@number % 2] is :missed }

// Begins at a face's start pulse.
pub fn Tracker.new(
  config: Config,
  table: FaceTable,
  face: Size,
  time: Time,
  turn_ticks: Int,
) -> Tracker {
  proved require config.is_workable(), table.suits(config)
  proved require face < config.faces, config.is_at_speed(turn_ticks)
  claim result.follows(config, table)
  claim result.number == 2 * face and not result.is_confirmed()
  claim result.unconfirmed >= max(2 * config.faces, 12)

  due = time + table.ticks_after(2 * face, turn_ticks)
  Tracker { number: 2 * face, time, due, turn_ticks, unconfirmed: pulses_to_confirm(config) }
}

fn pulses_to_confirm(config: Config) -> Size { max(config.pulses_per_turn(), settling_pulses) }

// Whether the table has closely predicted at least a whole turn.
pub fn Tracker.is_confirmed(self) -> Bool {
  claim if result { @unconfirmed == 0 }

  @unconfirmed == 0
}

// The first moment at which the next pulse counts as missed.
pub fn Tracker.deadline(self, config: Config) -> Int {
  // The latest pulse may have been bridged, and the next is due less than a turn after that.
  proved require @due <= max_bridged_time + turn_limit

  @due + config.timing_tolerance + 1
}

// Call `on_deadline` first, if the deadline has come.
pub fn Tracker.on_pulse(edit self, config: Config, table: FaceTable, pulse: Pulse) -> Step {
  proved require @follows(config, table)
  claim @follows(config, table)

  // Only a pulse from the right sensor, at the right time, moves the tracker, and by just one.
  claim if result is :seen {
    @number == (old @number + 1) % (2 * config.faces)
      and @time == pulse.time
      and (pulse.sensor is :start) == (@number % 2 == 0)
      and old @due - config.timing_tolerance <= pulse.time <= old @due + config.timing_tolerance
      and table.expects(config, @number, pulse.level)
      and config.min_level <= pulse.level <= config.max_level
      and config.turn_ticks - config.turn_tolerance <= @turn_ticks
      and @turn_ticks <= config.turn_ticks + config.turn_tolerance
  } else {
    @number == old @number
      and @due == old @due
      and result is not :bridged
      and @time == old @time
      and @turn_ticks == old @turn_ticks
  }

  // Such a pulse is always taken, unless its level or the speed is wrong.
  spec next = (old @number + 1) % (2 * config.faces)
  claim if (pulse.sensor is :start) == (next % 2 == 0)
      and (pulse.time - old @due).abs() <= config.timing_tolerance {
    if not table.expects(config, next, pulse.level) {
      result == :lost(:level_changed)
    } else if config.min_level <= pulse.level <= config.max_level {
      result is :seen | :lost(:off_speed)
    } else {
      result is :lost(:level_out_of_range) | :lost(:off_speed)
    }
  }

  // A stray pulse is noted, and is only ignored if its sensor's last pulse wasn't missed.
  claim if result is :ignored {
    (old @conduct)[Int(pulse.sensor)] is not :missed and @conduct[Int(pulse.sensor)] is :strayed
  }

  // No one pulse can make a mirror at its proper speed seem to be out of range.
  claim if old @turn_ticks == config.turn_ticks { result != :lost(:off_speed) }

  // Only a pulse that's within half the timing tolerance brings the lock nearer, and by just one.
  claim @unconfirmed >= old @unconfirmed
    or (@unconfirmed == old @unconfirmed - 1
      and result is :seen
      and 2 * (pulse.time - old @due).abs() <= config.timing_tolerance)

  number = @next_number(config)
  error = pulse.time - @due
  if pulse.sensor != sensor_of(number) or error.abs() > config.timing_tolerance {
    return @on_stray(pulse.sensor)
  }

  level_error = table.level_error(number, pulse)
  if level_error > config.level_tolerance { return :lost(:level_changed) }

  // The error built up over part of one face. Taking half of it follows a wandering motor closely,
  // without following the sensors' noise.
  turn_ticks = @turn_ticks + error * config.faces / 2
  if not config.is_at_speed(turn_ticks) { return :lost(:off_speed) }
  if not config.is_proper_level(pulse.level) { return :lost(:level_out_of_range) }

  @turn_ticks = turn_ticks
  @conduct[Int(pulse.sensor)] = :on_time
  @pass(table, number, pulse.time)

  // A lock is harder to gain than to keep, or a plate could start on one that's about to be lost.
  is_close =
    2 * error.abs() <= config.timing_tolerance and 2 * level_error <= config.level_tolerance
  if @unconfirmed > 0 {
    @unconfirmed = if is_close { @unconfirmed - 1 } else { pulses_to_confirm(config) }
  }

  :seen
}

// A stray pulse beside a good one is noise. Beside a missed one, it's the real pulse at the wrong
// time, and bridging the gap would put a line in the wrong place.
fn Tracker.on_stray(edit self, sensor: Sensor) -> Step {
  if @conduct[Int(sensor)] is :missed { return :lost(:pulse_moved) }
  @conduct[Int(sensor)] = :strayed
  :ignored
}

// The next pulse didn't come, so the tracker goes on as if it had come when it was due.
pub fn Tracker.on_deadline(edit self, config: Config, table: FaceTable) -> Step {
  proved require @follows(config, table)
  claim @follows(config, table) and @unconfirmed == old @unconfirmed
  claim result is :bridged | :lost(_)
  claim if result is :bridged {
    @number == (old @number + 1) % (2 * config.faces) and @time == old @due
  }

  // A pulse isn't bridged after a stray one from its sensor, which may have been the real one.
  claim if result is :bridged { (old @conduct)[@number % 2] is not :strayed }

  // Two pulses in a row are never bridged.
  claim if result is :bridged { @has_just_bridged() and not (old self).has_just_bridged() }

  number = @next_number(config)
  sensor = sensor_of(number)
  if @conduct[Int(sensor)] is :strayed { return :lost(:pulse_moved) }

  // A face that gives neither pulse may not be reflecting at all.
  if @conduct[Int(sensor_of(@number))] is :missed { return :lost(:pulses_missed) }

  @conduct[Int(sensor)] = :missed
  @pass(table, number, @due)
  :bridged
}

// The table has been measured again, so the next pulse is due when the new one says.
pub fn Tracker.adopt(edit self, table: FaceTable) {
  proved require @can_pass(table, @number, @time)

  @pass(table, @number, @time)
}

fn Tracker.next_number(self, config: Config) -> Size { (@number + 1) % config.pulses_per_turn() }

pub spec fn Tracker.can_pass(self, table: FaceTable, number: Int, time: Int) -> Bool {
  number < 2 * table.faces() and 0 <= @turn_ticks < turn_limit and time <= max_bridged_time
}

fn Tracker.pass(edit self, table: FaceTable, number: Size, time: Int) {
  proved require @can_pass(table, number, time)

  @number = number
  @time = time
  @due = time + table.ticks_after(number, @turn_ticks)
}
