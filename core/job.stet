// Keeps count of one plate's rows, and decides whether the plate is good.

import ./exposure { Exposure, normal_exposure }
import ./tracker { Loss }

pub type Height = Int where it >= 1

pub type Cause = row_late | strokes_late | lock_lost(Loss) | stopped

// `row` is the row that was being exposed, or was next.
pub data Spoiled { row: Int, cause: Cause }

Spoiled is Shown {
  fn text(self) -> Text {
    why = match @cause {
      :row_late => "the row wasn't loaded in time"
      :strokes_late => "its strokes weren't fetched in time"
      :lock_lost(loss) => "{loss}"
      :stopped => "it was ended before it was finished"
    }

    "the plate was spoiled at row {@row}: {why}"
  }
}

pub type Phase = waiting | exposing | between_rows | good | spoiled(Spoiled)

// Rows before `row` have been exposed. Those from `row` to `loaded` are in the two buffers.
pub type Job {
  pub readonly height: Height,
  pub readonly exposure: Exposure,
  pub readonly row: Int = 0,
  pub readonly loaded: Int = 0,
  pub readonly phase: Phase = :waiting,
}
  claim 0 <= @row <= @loaded <= @height and @loaded <= @row + 2
  claim if @phase is :exposing { @row < @loaded }
  claim if @phase is :waiting { @row == 0 }
  claim if @phase is :good { @row == @height }

  // A verdict is final.
  claim every pub method {
    if old @phase is :good | :spoiled(_) { @phase == old @phase }
  }

pub fn Job.new(height: Height, exposure: Exposure = normal_exposure) -> Job {
  Job { height, exposure }
}

// From the first row on, the plate is moving, and every sweep has to have its row.
pub fn Job.is_moving(self) -> Bool { @phase is :exposing | :between_rows }

// The next row to load, if there's a buffer for it.
pub fn Job.wanted_row(self) -> Int? {
  if @phase is :spoiled(_) or @loaded == @height or @loaded - @row == 2 { none } else { @loaded }
}

pub fn Job.note_loaded(edit self) {
  require @wanted_row() is not none

  @loaded += 1
}

// Returns whether this sweep exposes `row`. `may_start` only matters to a plate that's waiting, and
// start.stet decides it.
pub fn Job.begin_sweep(edit self, is_seen: Bool, may_start: Bool) -> Bool {
  require @phase is not :exposing, @loaded > 0 or not may_start
  claim result == (@phase is :exposing) and @row == old @row
  claim if old @phase is :waiting { result == may_start }

  // No sweep is skipped in the middle of a plate that isn't spoiled.
  claim if old @phase is :between_rows and @row < @height { result or @phase is :spoiled(_) }

  match @phase {
    :waiting if may_start => @phase = :exposing
    // The last row's end pulse was missed, so this pulse vouches for it instead.
    :between_rows if @row == @height => if is_seen { @phase = :good }
    :between_rows => if @row < @loaded { @phase = :exposing } else { @spoil(:row_late) }
    else => {}
  }

  @phase is :exposing
}

// `is_sent` says whether the laser was given all of the row.
pub fn Job.end_sweep(edit self, is_seen: Bool, is_sent: Bool) {
  claim @phase is not :exposing
  claim @row == old @row + if old @phase is :exposing and is_sent { 1 } else { 0 }
  claim if old @phase is :exposing and not is_sent { @phase is :spoiled(_) }

  if @phase is not :exposing { return }
  if not is_sent { return @spoil(:strokes_late) }
  @row += 1
  @phase = if @row == @height and is_seen { :good } else { :between_rows }
}

// A plate that isn't moving can't be harmed, and the first cause is the one that's kept.
pub fn Job.spoil(edit self, cause: Cause) {
  if @is_moving() { @phase = :spoiled(Spoiled { row: @row, cause }) }
}
