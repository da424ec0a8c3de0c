// Locks on to the mirror, and turns its pulses into sweeps with their corrections.

must not panic

import ./config { Config }
import ./exposure { Exposure, normal_exposure }
import ./face_table { FaceTable, sweep_has_room }
import ./last_turn { LastTurn }
import ./light { Light }
import ./pulse { Pulse, Time, sensor_of }
import ./survey { Survey }
import ./tracker { Loss, Step, Tracker }

pub type Lock =
  // The mirror isn't at a steady, proper speed, or its pulses are too broken to tell. It's also
  // said while a plate waits because the speed is too near its limit.
  | seeking_speed
  // The speed is locked, and the faces are being measured, recognized or confirmed.
  | seeking_faces
  // When the speed was last steady, a pulse was above `max_level`, or else one was below
  // `min_level`. The driver keeps looking. Either is said in place of `face_too_dim`. They're also
  // said while a plate waits because a level is too near that limit.
  | light_too_high
  | light_too_low
  // When last measured, a face needed more than `max_power`, or 99% of it if there's a reference
  // level. The driver keeps measuring. It's also said in place of `locked` while a plate waits
  // because a face would need more than `max_power` at its exposure.
  | face_too_dim
  | locked

// One face's pass over the plate. `is_seen` is false if its start pulse was missed, so that `start`
// is a prediction.
pub data Sweep { face: Size, start: Int, ticks: Int, is_seen: Bool }

// Sweeps are only reported while the scanner is locked, and then each one is.
pub type Event = began(Sweep) | ended(is_seen: Bool) | lost(Loss) | nothing

// What the mirror is being used for. A plate that's only waiting leaves it idle.
pub type Duty =
  // The faces are measured again with each full survey, so that the table follows a machine that's
  // warming up, and after the counter is set back.
  | idle
  // A plate is being written, so the faces are never measured again, and each of them has to keep
  // enough power for the plate's exposure.
  | writing(Exposure)

// A face's row of the correction table. `sweep_ticks` is for the proper speed.
pub data Correction { sweep_ticks: Int, power: u16 }

pub type Scanner {
  pub readonly config: Config,
  survey: Survey,
  pub readonly table: FaceTable,
  pub readonly tracker: Tracker? = none,
  // For each pulse of the turn, whether the tracker bridged it when it was last due.
  was_missed: List<Bool>,
  // It has every pulse that the tracker passes, or with no tracker, every pulse. So it's a true
  // turn whenever there's a tracker, or the survey is steady.
  pub readonly last_turn: LastTurn,
  light: Light = :proper,
  is_too_dim: Bool = false,
  // Whether the faces have been recognized from the table since it was last measured.
  was_recognized: Bool = false,
} where was_missed.size == config.pulses_per_turn()
  claim @config.is_workable() and @survey.suits(@config) and @table.suits(@config)
  // The mirror is only followed at a proper speed, and by a table that has been measured.
  claim if @tracker is some(tracker) { @table.is_measured and tracker.follows(@config, @table) }
  claim every pub method { @config == old @config }

// Whether this is the sweep that's under way, with that face's own entry of the table.
pub spec fn Scanner.is_under_way(self, sweep: Sweep) -> Bool {
  @tracker is some(tracker)
    and tracker.is_confirmed()
    and tracker.number == 2 * sweep.face
    and sweep.start == tracker.time
    and sweep.ticks == @table.ticks_after(2 * sweep.face, tracker.turn_ticks)
    and sweep.ticks >= @config.span
}

// Whether the tracker has just taken this pulse as the one that was due, with its light in range.
pub spec fn Scanner.has_accepted(self, pulse: Pulse) -> Bool {
  @tracker is some(tracker)
    and tracker.time == pulse.time
    and not tracker.has_just_bridged()
    and @config.min_level <= pulse.level <= @config.max_level
}

// Whether the latest pulse's level was within the tolerance of the table as it was, and with a
// reference level, as it is now too.
pub spec fn Scanner.expects_before_and_after(self, before: FaceTable, level: Int) -> Bool {
  @tracker is some(tracker)
    and before.expects(@config, tracker.number, level)
    and (@config.reference_level is none or @table.expects(@config, tracker.number, level))
}

// Whether the event tells the whole of how a locked scanner has moved on from `before`.
pub spec fn Scanner.has_moved_on(self, before: Scanner, event: Event) -> Bool {
  was = before.tracker else return false
  now = @tracker else return event is :lost(_)
  is_followed = @config.reference_level is not none
    and now.number != was.number
    and not now.has_just_bridged()
    and @table.has_followed(before.table, now.number)
  (identical(@table, before.table) or is_followed) and now.is_confirmed() and match event {
    :began(sweep) => was.number % 2 == 1
      and sweep.face == (was.number / 2 + 1) % @config.faces
      and (sweep.is_seen or not was.has_just_bridged())
    :ended(is_seen) =>
      was.number % 2 == 0 and now.number == was.number + 1 and now.has_just_bridged() == not is_seen
    :nothing => now.number == was.number
      and now.time == was.time
      and now.turn_ticks == was.turn_ticks
      and now.has_just_bridged() == was.has_just_bridged()
    :lost(_) => false
  }
}

pub fn Scanner.new(config: Config) -> Scanner {
  proved require config.is_workable()
  claim result.lock() != :locked

  was_missed = List.filled(config.pulses_per_turn(), false)
  last_turn = LastTurn(config)
  Scanner { config, survey: Survey(config), table: FaceTable(config), was_missed, last_turn }
}

pub fn Scanner.lock(self) -> Lock {
  if @tracker is some(tracker) {
    return if tracker.is_confirmed() { :locked } else { :seeking_faces }
  }

  if @light is :too_high { return :light_too_high }
  if @light is :too_low { return :light_too_low }
  if @is_too_dim { return :face_too_dim }
  if @survey.is_steady(@config) { :seeking_faces } else { :seeking_speed }
}

pub fn Scanner.correction(self, face: Int) -> Correction? {
  if not @table.is_measured or not (0 <= face < @config.faces) { return none }
  Correction {
    sweep_ticks: @table.ticks_after(2 * face, @config.turn_ticks),
    power: @table.power(face),
  }
}

pub fn Scanner.deadline(self) -> Int? { (try @tracker).deadline(@config) }

pub fn Scanner.is_overdue(self, now: Time) -> Bool {
  @deadline() is some(deadline) and deadline <= now
}

// Call `on_deadline` first, if the deadline has come.
pub fn Scanner.on_pulse(edit self, pulse: Pulse, duty: Duty = :idle) -> Event {
  claim if result is :began(sweep) { @lock() == :locked and @is_under_way(sweep) }
  claim if result is :began(_) { pulse.sensor is :start }
  claim if result is :began(_) | :ended(_) { @has_accepted(pulse) }

  // While a plate is being written, neither a sweep nor the loss of the lock goes unreported.
  spec is_writing = (old self).lock() == :locked and duty is :writing(_)
  claim if is_writing { @lock() == :locked or result is :lost(_) }
  claim if is_writing { @has_moved_on(old self, result) }

  // The lock isn't kept once a face has run out of power for the exposure.
  claim if (old self).lock() == :locked and duty is :writing(exposure) and @lock() == :locked {
    not (old @table).can_give(@config, exposure) or @table.can_give(@config, exposure)
  }

  // A loss that the tracker finds is never kept back.
  claim if Tracker.on_pulse returned :lost(_) { result is :lost(_) and @tracker is none }

  // Nor is a lack of power, and the table is then measured again.
  claim if FaceTable.follow returned false {
    result == :lost(:out_of_power) and @tracker is none and not @table.is_measured
  }

  // With a reference level, no pulse that's accepted while it's locked goes unfollowed.
  claim if (old self).lock() == :locked and @config.reference_level is not none {
    after Tracker.on_pulse(_, _, _, _) returned :seen {
      FaceTable.follow(sensed: pulse.level) called
    }
  }

  // The mirror is never found or followed by a pulse whose light is out of range.
  claim if not (@config.min_level <= pulse.level <= @config.max_level) and @tracker is some(now) {
    old @tracker is some(was) and now.number == was.number and now.time == was.time
  }

  // Unless the table is measured, a pulse only moves its own level and its own face's power, and
  // only if it's accepted while the scanner is locked and there's a reference level.
  claim @table.has_light_of(old @table)
    or FaceTable.measure called
    or (Tracker.on_pulse returned :seen
      and @config.reference_level is not none
      and @tracker is some(now)
      and now.is_confirmed()
      and @table.has_followed(old @table, now.number))

  claim if FaceTable.measure called { duty is :idle or old @tracker is none }

  // With a reference level, an accepted pulse also fits the level that the power is now set for.
  claim if Tracker.on_pulse returned :seen and @tracker is some(now) and now.is_confirmed() {
    @expects_before_and_after(old @table, pulse.level)
  }

  // A miss is only forgotten when that very pulse is accepted.
  claim if old @tracker is some(was) and @tracker is some(now) {
    @was_missed == old @was_missed
      or (now.number != was.number
        and @was_missed == (old @was_missed).with_item_at(now.number, false))
  }

  if @tracker is none {
    @seek(pulse)
    return :nothing
  }

  step = match duty {
    :idle => @track_while_idle(pulse)
    :writing(exposure) => @track(pulse, exposure)
  }

  @report(step)
}

pub fn Scanner.on_deadline(edit self) -> Event {
  claim if result is :began(sweep) { @lock() == :locked and @is_under_way(sweep) }

  claim if (old self).lock() == :locked { @lock() == :locked or result is :lost(_) }
  claim if (old self).lock() == :locked { @has_moved_on(old self, result) }

  claim @table.has_light_of(old @table)
  claim if Tracker.on_deadline returned :lost(_) { result is :lost(_) and @tracker is none }

  // No pulse is bridged for two turns running.
  claim if @tracker is some(now) {
    not (old @was_missed)[now.number]
      and @was_missed == (old @was_missed).with_item_at(now.number, true)
  }

  edit tracker = @tracker else return :nothing
  step = tracker.on_deadline(@config, @table)
  if step is :bridged {
    // Its sensor may be dead or its face dark, and nothing else would check that end of the sweep.
    if @was_missed[tracker.number] { return @report(:lost(:pulse_missed_again)) }
    @was_missed[tracker.number] = true
    @last_turn.add(tracker.time, none)
  }

  @report(step)
}

// Faces that are in the table can be recognized as soon as the speed is steady. Otherwise they're
// measured, which takes a full survey.
fn Scanner.seek(edit self, pulse: Pulse) {
  proved require @tracker is none

  @survey.add(@config, pulse)
  @last_turn.add(pulse.time, pulse.level)
  if not @survey.is_steady(@config) { return }
  @light = @survey.light(@config)
  if @survey.has_bad_light { return }
  if @survey.is_full() {
    @measure(0)
    if @table.is_measured { @start_tracking(0) }
  } else if pulse.sensor is :start {
    if @table.recognize(@config, @survey.run()) is some(face) {
      @start_tracking(face)
      @was_recognized = true
    }
  }
}

// Gives the pulse to the tracker. With a reference level, a locked table's levels and powers follow
// it too, for as long as there's enough power for `exposure`.
fn Scanner.track(edit self, pulse: Pulse, exposure: Exposure) -> Step {
  proved require @tracker is not none
  claim result is :seen or identical(@table, old @table)

  edit tracker = @tracker else panic("only called while tracking")
  step = tracker.on_pulse(@config, @table, pulse)
  @survey.add(@config, pulse, is_accepted: step is :seen)
  if step is not :seen { return step }

  @was_missed[tracker.number] = false
  @last_turn.add(pulse.time, pulse.level)
  if not follows_light(@config, tracker) { return :seen }
  has_power = @table.follow(@config, tracker.number, pulse.level, exposure)
  if has_power { :seen } else { :lost(:out_of_power) }
}

// As `track`, but the table may be thrown away or replaced, since no plate depends on it.
fn Scanner.track_while_idle(edit self, pulse: Pulse) -> Step {
  proved require @tracker is not none

  // The counter was set back, and the tracker would ignore every pulse until it had caught up.
  if @tracker is some(tracker) and pulse.time < tracker.time { return :lost(:pulse_moved) }

  step = @track(pulse, normal_exposure)
  can_measure = step is :seen and @survey.is_full() and not @survey.has_bad_light
  if can_measure { @measure_again(pulse) } else { step }
}

// Replaces the table at the accepted pulse that filled the survey. That pulse was judged by the old
// level, and a plate may start at it with the new power, so it has to fit the new level too.
fn Scanner.measure_again(edit self, pulse: Pulse) -> Step {
  proved require @survey.is_full(), not @survey.has_bad_light
  proved require if @tracker is some(tracker) { tracker.number % 2 == 0 }

  if @tracker is some(tracker) { @measure(tracker.number / 2) }
  is_off = @tracker is some(tracker)
    and follows_light(@config, tracker)
    and @table.level_error(tracker.number, pulse) > @config.level_tolerance
  if is_off { :lost(:level_changed) } else { :seen }
}

fn follows_light(config: Config, tracker: Tracker) -> Bool {
  config.reference_level is not none and tracker.is_confirmed()
}

// The survey is full, and its last pulse was the start of this face.
fn Scanner.measure(edit self, face: Size) {
  proved require @survey.is_full(), not @survey.has_bad_light, face < @config.faces
  proved require if @tracker is some(tracker) { tracker.number == 2 * face }

  @table.measure(@config, @survey.run(), face)
  @was_recognized = false
  @is_too_dim = not @table.is_measured
  if @is_too_dim { @tracker = none }
  if edit @tracker is some(tracker) { tracker.adopt(@table) }
}

// The survey's last pulse was the start of this face.
fn Scanner.start_tracking(edit self, face: Size) {
  proved require face < @config.faces, @table.is_measured, @survey.is_steady(@config)

  run = @survey.run()
  time = run[run.size - 1].time
  turn_ticks = time - run[run.size - 1 - @config.pulses_per_turn()].time
  @tracker = Tracker(@config, @table, face, time, turn_ticks)
  @was_missed.fill(false)
}

fn Scanner.report(edit self, step: Step) -> Event {
  claim @table.has_light_of(old @table)
  claim if step is :lost(loss) {
    result == :lost(loss) and @tracker is none
  } else {
    identical(self, old self)
  }

  if step is :lost(loss) {
    @lose(loss)
    return :lost(loss)
  }

  tracker = @tracker else return :nothing
  if step is :ignored or not tracker.is_confirmed() { return :nothing }
  is_seen = step is :seen
  if sensor_of(tracker.number) is :end { return :ended(is_seen) }
  face = tracker.number / 2
  proof sweep_has_room(@table, @config, face, tracker.turn_ticks)
  ticks = tracker.due - tracker.time
  :began(Sweep { face, start: tracker.time, ticks, is_seen })
}

fn Scanner.lose(edit self, loss: Loss) {
  @tracker = none
  @survey.clear()

  // A face that has changed by about a tolerance could be recognized, and lost again, without end.
  if loss is :pulse_moved | :level_changed | :level_out_of_range | :out_of_power { @table.forget() }

  // So could one that has moved by less, since the tracker takes that for a change of speed.
  if loss is :off_speed and @was_recognized { @table.forget() }
}
