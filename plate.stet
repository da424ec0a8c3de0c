// A driver for a laser plate writer, which corrects for the unequal faces of its spinning mirror.
//
// It touches no hardware. The host tells it of each sensor pulse and timer, in order of time, and
// gives the laser the lines and strokes that it returns.

pub module

// A panic would stop a machine in the middle of a plate.
must not panic

part proofs/plate

import ./core/bitmap { Row, all_strokes_expose_the_row, ticks_fill_the_sweep }
import ./core/config
import ./core/dot_clock { DotClock, max_sweep_ticks }
import ./core/exposure { Exposure, is_percent_of, normal_exposure }
import ./core/face_table { FaceTable, pulse_is_gentle }
import ./core/history { History, is_small_step, is_smooth }
import ./core/job { Job }
import ./core/pulse
import ./core/row_buffer { RowBuffer }
import ./core/scanner { Duty, Event, Scanner, Sweep }
import ./core/start { may_start, reason_to_wait }
import ./core/tracker { Tracker }

pub type Config = config.Config
pub type ConfigError = config.ConfigError
pub type Count = config.Count
pub type Ticks = config.Ticks
pub type Time = pulse.Time
pub type Sensor = pulse.Sensor
pub type Pulse = pulse.Pulse
pub type Lock = scanner.Lock
pub type Correction = scanner.Correction
pub type Stroke = row_buffer.Stroke
pub type Height = job.Height
pub type Spoiled = job.Spoiled
pub type Cause = job.Cause
pub type Loss = tracker.Loss

// One row's exposure. Set the laser to `power`, and time the row's strokes from `start`. The plate
// has to start moving with row 0.
pub data Line { row: Int, face: Size, start: Int, power: u16 }

pub type Status = no_plate | waiting | writing | good | spoiled(Spoiled)

// A call that was refused, and changed nothing.
pub type Refusal =
  | no_plate
  | plate_not_ended
  | no_row_wanted
  | wrong_row_size
  | exposure_out_of_range

Refusal is Shown {
  fn text(self) -> Text {
    match self {
      :no_plate => "no plate has been begun"
      :plate_not_ended => "the last plate hasn't been ended"
      :no_row_wanted => "both buffers are full, or every row has been loaded"
      :wrong_row_size => "the row isn't the size of the image's width"
      :exposure_out_of_range => "the exposure must be from 50 to 150 percent"
    }
  }
}

// The line that's under the beam. `is_sent` says that the host has fetched all of its strokes.
type ActiveLine { line: Line, clock: DotClock, is_sent: Bool = false }

pub type Driver {
  scanner: Scanner,
  // Row r goes through buffer r % 2.
  buffers: [RowBuffer; 2],
  job: Job? = none,
  active: ActiveLine? = none,
  // Each method's claims say that this is just what it took from the host, or returned.
  history: ProofOnly<History> = proof_only(History {}),
}
  // A plate is only good if every row that was loaded has been exposed truly.
  claim if @status() is :good {
    @job is some(plate) and @history.is_true_plate(@scanner.config, plate.height)
  }

  // Until then, it's on course to be.
  claim has_true_rows(@scanner.config, @buffers, @job, @active, @history)
  claim is_in_step(@scanner, @job, @history)
  claim @is_sound()

  // On any plate, good or not, no face's power moves by more than a thousandth in a turn.
  claim is_smooth(@history.powers(), @scanner.config.faces)
  claim if @job is some(plate) and plate.is_moving() {
    can_go_on_smoothly(@scanner, plate.exposure, @history.powers())
  }

  // A plate only moves while every face has enough power for its exposure.
  claim if @job is some(plate) and plate.is_moving() {
    @scanner.table.can_give(@scanner.config, plate.exposure)
  }

  claim every buffer in @buffers { buffer.width == @scanner.config.width }

  // The history and what it's judged by only change where a method's own claims say how.
  claim every pub method { @scanner.config == (old self).scanner.config }
  claim every pub method except [begin_plate, end_plate] {
    @job?.height == (old @job)?.height and @job?.exposure == (old @job)?.exposure
  }

  claim every pub method except [begin_plate, load_row, on_pulse, on_timer, next_strokes] {
    @history == old @history
  }

  // The table's timing doesn't change from a plate's first line to its last. Without a reference
  // level, nothing in it does.
  claim every method {
    if (old self).status() is :writing and @status() is :writing | :good {
      @scanner.table.has_timing_of((old self).scanner.table)
        and (@scanner.config.reference_level is not none
          or identical(@scanner.table, (old self).scanner.table))
    }
  }

  // Only a pulse moves a level or a power.
  claim every pub method except [on_pulse] { @scanner.table.has_light_of((old self).scanner.table) }

  // Only a pulse starts a plate, so a blank one is never risked on a guess.
  claim every pub method except [on_pulse, end_plate] {
    if (old self).status() is :waiting { @status() is :waiting }
  }

  // Only a pulse makes a plate good.
  claim every pub method except [on_pulse] {
    if @status() is :good { (old self).status() is :good }
  }

  // A verdict stands until the caller ends the plate, and so hears it.
  claim every method except [end_plate] {
    if (old self).status() is :good | :spoiled(_) { @status() == (old self).status() }
  }

// A plate only moves while the mirror is locked, and the line under the beam is its current row.
spec fn Driver.is_sound(self) -> Bool {
  (@status() is not :writing or @lock() == :locked)
    and if @active is some(active) {
      @may_expose(active.line) and @is_from_table(active.line, active.clock)
    } else {
      @job?.phase != :exposing
    }
}

spec fn Driver.may_expose(self, line: Line) -> Bool {
  @lock() == :locked
    and line.power <= @scanner.config.max_power
    and @job is some(plate)
    and plate.phase is :exposing
    and line.row == plate.row
}

// The line is for the face that the tracker has reached, and starts when that face did. Its power
// is the plate's percent of that face's, and its dots are spread over that face's sweep, at the
// mirror's present speed.
spec fn Driver.is_from_table(self, line: Line, clock: DotClock) -> Bool {
  tracker = @scanner.tracker else return false
  if tracker.number != 2 * line.face { return false }
  ticks = @scanner.table.ticks_after(2 * line.face, tracker.turn_ticks)
  line.start == tracker.time
    and @correction(line.face) is some(entry)
    and @job is some(plate)
    and is_percent_of(line.power, plate.exposure, entry.power)
    and @scanner.config.span <= ticks
    and clock == DotClock(ticks, @scanner.config.span)
}

// Whether the history has gained just the line that's returned. A line that's overtaken before it
// can be returned spoils the plate.
spec fn Driver.has_noted(self, before: History, returned: Line?) -> Bool {
  line = returned else return @history == before or @status() is :spoiled(_)
  @active is some(active)
    and active.line == line
    and @history == before.with_line(line, active.clock)
}

// The table is at most twenty turns old, and neither the speed nor the light is right at a limit.
spec fn Driver.is_fit_to_start(self, line: Line) -> Bool {
  0 <= line.start - @scanner.table.measured_at <= 20 * @scanner.config.turn_ticks
    and @scanner.last_turn.has_room(@scanner.config)
}

// This is the only call that allocates.
pub fn Driver.new(machine: Config) -> Driver fails ConfigError {
  claim fails == (machine.error() is not none)
  claim if succeeds { result.scanner.config == machine }

  if machine.error() is some(error) { fail error }
  Driver {
    scanner: Scanner(machine),
    buffers: [RowBuffer(machine.width), RowBuffer(machine.width)],
  }
}

pub fn Driver.lock(self) -> Lock {
  spec machine = @scanner.config

  // Locked means that every face has been measured, that the table has been confirmed, and that the
  // tracker's estimate of a turn is within its tolerance.
  claim if result is :locked {
    @scanner.table.is_measured
      and @scanner.tracker is some(tracker)
      and tracker.is_confirmed()
      and (tracker.turn_ticks - machine.turn_ticks).abs() <= machine.turn_tolerance
  }

  if @job is some(plate) and reason_to_wait(plate, @scanner) is some(reason) { return reason }
  @scanner.lock()
}

// Returns none until the faces have been measured. The mirror has no index mark, so face 0 is just
// the one that the measuring began with. The power is for an exposure of 100 percent.
pub fn Driver.correction(self, face: Int) -> Correction? {
  claim (result is not none) == (@scanner.table.is_measured and 0 <= face < @scanner.config.faces)
  claim if result is some(entry) {
    entry.power == @scanner.table.powers[face] and @scanner.table.has_right_powers(@scanner.config)
  }

  @scanner.correction(face)
}

pub fn Driver.status(self) -> Status {
  plate = @job else return :no_plate
  match plate.phase {
    :waiting => :waiting
    :exposing | :between_rows => :writing
    :good => :good
    :spoiled(spoiled) => :spoiled(spoiled)
  }
}

// Each of the plate's lines gets `exposure` percent of its face's power, from 50 to 150. Writing
// starts by itself, at the first start pulse with the mirror locked, row 0 loaded, a table that's
// at most twenty turns old, no face that would need more than `max_power`, and some room inside the
// limits on the light and the speed.
pub fn Driver.begin_plate(edit self, height: Height, exposure: Int = normal_exposure)
    fails Refusal {
  claim never allocates
  claim terminates
  claim succeeds == ((old self).status() is :no_plate and 50 <= exposure <= 150)
  claim if (old self).status() is not :no_plate { fails :plate_not_ended }
  claim if (old self).status() is :no_plate { succeeds or fails :exposure_out_of_range }
  claim if succeeds {
    @job?.height == height and @job?.exposure == exposure and @history == History {}
  } else {
    identical(self, old self)
  }

  if @job is not none { fail :plate_not_ended }
  percent = Exposure.of(exposure) else fail :exposure_out_of_range
  @job = Job(height, percent)
  @history = proof_only(History {})
}

// Makes way for the next plate, and fails unless this one is good. There's no other way to the
// next, so a spoiled plate can't go unnoticed. It also stops a plate that isn't finished.
pub fn Driver.end_plate(edit self) fails Spoiled | Refusal {
  claim never allocates
  claim terminates
  claim succeeds == ((old self).status() is :good)
  claim @status() is :no_plate

  plate = @job.take() else fail Refusal.no_plate
  @active = none
  match plate.phase {
    :good => {}
    :spoiled(spoiled) => fail spoiled
    :waiting | :exposing | :between_rows => fail Spoiled { row: plate.row, cause: :stopped }
  }
}

// The row that `load_row` would take now. It isn't needed for at least a whole sweep after it's
// first wanted.
pub fn Driver.wanted_row(self) -> Int? { (try @job).wanted_row() }

// Takes the wanted row, at eight dots to a byte with the first in the highest bit. A 1 is exposed.
pub fn Driver.load_row(edit self, row: [u8]) fails Spoiled | Refusal {
  claim never allocates
  claim terminates

  claim succeeds
    == ((old self).wanted_row() is not none and row.size == @scanner.config.row_bytes())
  claim if succeeds {
    @history == (old @history).with_row(Row { bytes: row, width: @scanner.config.width })
      and (old self).wanted_row() == (old @history).rows.size
  } else {
    identical(self, old self)
  }

  // The row that's under the beam is never overwritten.
  claim if @active is some(active) {
    identical(@buffers[active.line.row % 2], (old @buffers)[active.line.row % 2])
  }

  edit plate = @job else fail Refusal.no_plate
  if plate.phase is :spoiled(spoiled) { fail spoiled }
  number = plate.wanted_row() else fail Refusal.no_row_wanted
  if row.size != @scanner.config.row_bytes() { fail Refusal.wrong_row_size }
  @buffers[number % 2].load(row)
  plate.note_loaded()
  @history = proof_only(@history.with_row(@buffers[number % 2].row))
}

// When to call `on_timer`, if no pulse has come by then. Any pulse or timer may change it.
pub fn Driver.deadline(self) -> Int? { @scanner.deadline() }

// Returns the line to expose, if one begins now.
pub fn Driver.on_pulse(edit self, sensed: Pulse) -> Line? {
  claim never allocates
  claim terminates
  claim if result is some(line) { @may_expose(line) }
  claim @has_noted(old @history, result)

  // A line starts at this pulse, or else when its missed start pulse was due.
  claim if result is some(line) {
    (sensed.sensor is :start and line.start == sensed.time)
      or line.start == (old self).scanner.tracker?.due
  }

  // A plate only starts, or becomes good, at a pulse that the tracker took as the one that was due.
  claim if @status() != (old self).status() and @status() is :writing | :good {
    @scanner.has_accepted(sensed)
  }

  // It only starts on a young table, and with room inside the limits.
  claim if result is some(line) and line.row == 0 { @is_fit_to_start(line) }

  // A plate that has had no line is never spoiled, and starts with the first that's returned.
  claim if (old self).status() is :waiting {
    if result is none { @status() is :waiting } else { @status() is :writing }
  }

  overdue = @catch_up(sensed.time)
  begun = @take_pulse(sensed)
  if @active is none { none } else { begun else overdue }
}

// Handles the pulse itself, once the deadlines before it have been.
fn Driver.take_pulse(edit self, sensed: Pulse) -> Line? {
  // With these, the proof of `on_pulse` needn't look inside this method.
  claim @has_noted(old @history, result) and @has_kept_line_or_begun(old self, sensed, result)
  claim @has_earned_status(old self, sensed, result)

  // A face's power is only moved by measuring, or by a pulse that's accepted as its own.
  spec table_before = (old self).scanner.table
  claim @scanner.table.has_light_of(table_before)
    or FaceTable.measure called
    or (Tracker.on_pulse returned :seen
      and @scanner.tracker is some(tracker)
      and @scanner.table.has_followed(table_before, tracker.number))

  // On a plate, an accepted pulse is within the tolerance of its followed level, both before and
  // after that has moved.
  claim if Tracker.on_pulse returned :seen
      and @status() is :writing | :good
      and @lock() == :locked {
    @scanner.expects_before_and_after(table_before, sensed.level)
  }

  event = @scanner.on_pulse(sensed, @duty())
  proof powers_stay_smooth(old self, @scanner, event)
  advance_plate(event, @scanner, edit @job, edit @active, edit @history)
}

fn Driver.duty(self) -> Duty {
  if @job is some(plate) and plate.is_moving() { :writing(plate.exposure) } else { :idle }
}

// Returns the line to expose, if one begins although its start pulse was missed. An early or extra
// call does no harm.
pub fn Driver.on_timer(edit self, now: Time) -> Line? {
  claim never allocates
  claim terminates
  claim if result is some(line) { @may_expose(line) }
  claim @has_noted(old @history, result)
  claim if result is some(line) { line.start == (old self).scanner.tracker?.due }

  // One call catches up, however late it is.
  claim if @deadline() is some(deadline) { now < deadline }

  @catch_up(now)
}

// Handles the deadlines that have come.
fn Driver.catch_up(edit self, now: Time) -> Line? {
  claim if @status() is not :spoiled(_) { @status() == (old self).status() }
  claim if (old self).status() is :waiting { @status() is :waiting and result is none }
  claim @has_noted(old @history, result)
  claim if result is some(line) {
    line.start == (old self).scanner.tracker?.due and line.row > 0 and @active?.is_sent == false
  }

  claim if @status() is :writing { identical(@scanner.table, (old self).scanner.table) }
  claim @scanner.table.has_light_of((old self).scanner.table)

  // The second miss in a row loses the lock, so there are never more than two.
  var begun: Line? = none
  for _ in 0..2 {
    if @scanner.is_overdue(now) { begun = @on_deadline() }
  }

  begun
}

fn Driver.on_deadline(edit self) -> Line? {
  event = @scanner.on_deadline()
  proof powers_stay_smooth(old self, @scanner, event)
  advance_plate(event, @scanner, edit @job, edit @active, edit @history)
}

// Writes the line's next strokes to `out`, and returns how many. For each line, call it until it
// returns 0. A stroke that's asked for after its time spoils the plate, and isn't returned.
pub fn Driver.next_strokes(edit self, now: Time, edit out: [Stroke]) -> Size {
  require out.size > 0
  claim never allocates
  claim terminates
  claim if result > 0 { @lock() == :locked and @status() is :writing }
  claim result <= out.size and @history == (old @history).with_strokes(out[..result])

  // It only returns 0 once the row has been sent, or can't be.
  claim if result == 0 and @active is some(active) { active.is_sent }

  // Even on a plate that's later spoiled, no stroke is returned after its time, and each one turns
  // the laser off again before the end sensor.
  claim every stroke in out[..result] {
    @active is some(active)
      and now <= active.line.start + stroke.on
      and stroke.on < stroke.off < active.clock.sweep_ticks
  }

  edit active = @active else return 0
  edit buffer = @buffers[active.line.row % 2]
  count = buffer.next_strokes(active.clock, @scanner.config.margin, edit out)
  active.is_sent = buffer.strokes_left == 0
  if count > 0 and active.line.start + out[0].on < now {
    spoil(:strokes_late, edit @job, edit @active)
    return 0
  }

  proof ticks_fill_the_sweep(buffer.row, active.clock, @scanner.config.margin, buffer.width)
  @history = proof_only(@history.with_strokes(out[..count]))
  proof if active.is_sent {
    all_strokes_expose_the_row(
      buffer.row,
      @history.lines[active.line.row].strokes,
      active.clock,
      @scanner.config.margin,
    )
  }

  count
}

// Brings the plate up to date with the scanner. The driver's claims don't hold until that's done,
// so this takes just the fields that it needs.
fn advance_plate(
  event: Event,
  scanner: Scanner,
  edit current: Job?,
  edit active: ActiveLine?,
  edit history: ProofOnly<History>,
) -> Line? {
  proved require if event is :began(sweep) {
    current?.phase != :exposing and scanner.is_under_way(sweep) and sweep.ticks <= max_sweep_ticks
  }

  proved require if event is :began(_) and current is some(plate) and plate.is_moving() {
    scanner.table.can_give(scanner.config, plate.exposure)
  }

  // A plate that was on course stays so.
  claim every buffers: [RowBuffer; 2] {
    if has_true_rows(scanner.config, buffers, old current, old active, old history) {
      has_true_rows(scanner.config, buffers, current, active, history)
    }
  }

  claim every before: Scanner {
    if is_in_step(before, old current, old history)
        and leads_on(before, scanner, event, old current) {
      is_in_step(scanner, current, history)
    }
  }

  edit plate = try current
  match event {
    :began(sweep) => {
      if not plate.begin_sweep(sweep.is_seen, may_start(plate, scanner, sweep)) { return none }
      power = scanner.table.power_at(scanner.config, sweep.face, plate.exposure)
        else panic("a plate only moves while every face has enough power")
      line = Line { row: plate.row, face: sweep.face, start: sweep.start, power }
      clock = DotClock(sweep.ticks, scanner.config.span)
      active = ActiveLine { line, clock }
      history = proof_only(history.with_line(line, clock))
      return line
    }
    :ended(is_seen) => plate.end_sweep(is_seen, is_sent: active.take()?.is_sent == true)
    :lost(loss) => spoil(:lock_lost(loss), edit current, edit active)
    :nothing => {}
  }

  none
}

fn spoil(cause: Cause, edit current: Job?, edit active: ActiveLine?) {
  if edit current is some(plate) { plate.spoil(cause) }
  active = none
}
