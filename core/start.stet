// Decides whether a plate that's waiting may start. Every condition for that is here.

must not panic

import ./config { Config }
import ./face_table { FaceTable }
import ./job { Job }
import ./scanner { Lock, Scanner, Sweep }

// A plate doesn't start on a table that's older than this many turns.
const max_age_turns = 20

// Whether the plate is waiting, and may put row 0 on this sweep. There are only sweeps while the
// scanner is locked.
pub fn may_start(plate: Job, scanner: Scanner, sweep: Sweep) -> Bool {
  spec machine = scanner.config

  proved require scanner.is_under_way(sweep)
  claim result
    == (plate.phase is :waiting
      and plate.loaded > 0
      and sweep.is_seen
      and 0 <= sweep.start - scanner.table.measured_at <= 20 * machine.turn_ticks
      and scanner.table.can_give(machine, plate.exposure)
      and scanner.last_turn.has_room(machine))

  plate.phase is :waiting
    and plate.loaded > 0
    // A blank plate is never risked on a start pulse that was only predicted.
    and sweep.is_seen
    and is_young(scanner.config, scanner.table, sweep.start)
    and reason_to_wait(plate, scanner) is none
}

// A time before the measuring means that the counter was set back, so the age isn't known.
fn is_young(config: Config, table: FaceTable, now: Int) -> Bool {
  table.measured_at <= now <= table.measured_at + max_age_turns * config.turn_ticks
}

// The conditions that `Driver.lock` reports in place of the scanner's own state: the power for the
// exposure, and then room inside the limits on the speed and the light.
pub fn reason_to_wait(plate: Job, scanner: Scanner) -> Lock? {
  spec machine = scanner.config

  claim plate.phase is :waiting or result is none
  claim if plate.phase is :waiting and scanner.lock() is :locked {
    (result is none)
      == (scanner.table.can_give(machine, plate.exposure) and scanner.last_turn.has_room(machine))
  }

  if plate.phase is not :waiting { return none }
  (config, lock) = (scanner.config, scanner.lock())

  // A line can have neither more than `max_power` nor less than its exposure.
  if lock is :locked and not scanner.table.has_power_for(config, plate.exposure) {
    return :face_too_dim
  }

  // Nothing is known of the room until the speed is steady.
  if lock is not :seeking_faces | :locked { return none }
  if not scanner.last_turn.is_well_at_speed(config) { return :seeking_speed }
  match scanner.last_turn.light(config) {
    :too_high => :light_too_high
    :too_low => :light_too_low
    :proper => none
  }
}
