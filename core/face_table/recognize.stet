// Finds the mirror's place in its turn, by matching its pulses against the table.

part of face_table

// Returns the face that gave the run's last pulse, which has to be a start pulse. It returns none
// unless the run's last turn fits the table in just one position, and is well off in all others.
pub fn FaceTable.recognize(self, config: Config, run: [Pulse]) -> Int? {
  require run.size > 2 * config.faces, run.size % 2 == 1
  proved require config.is_workable(), @suits(config), is_unbroken(config, run)
  claim if result is some(face) { @is_measured and 0 <= face < config.faces }

  if not @is_measured { return none }
  turn = run[run.size - @marks.size - 1..]
  var found: Int? = none
  for face in 0..@powers.size {
    if not @fits(config, turn, face, slack: 2) { continue }
    if found is not none or not @fits(config, turn, face, slack: 1) { return none }
    found = face
  }

  found
}

// Whether a turn that begins and ends at this face matches the table, within `slack` tolerances.
fn FaceTable.fits(self, config: Config, turn: [Pulse], face: Int, slack: Int) -> Bool {
  proved require turn.size == @marks.size + 1, 0 <= face < @powers.size, 1 <= slack <= 2
  proved require 0 <= turn[@marks.size].time - turn[0].time <= max_sweep_ticks

  turn_ticks = turn[@marks.size].time - turn[0].time
  for at in 0..@marks.size {
    number = (2 * face + at) % @marks.size
    timing_error = turn[at + 1].time - turn[at].time - @ticks_after(number, turn_ticks)
    if timing_error.abs() > slack * config.timing_tolerance { return false }
    if @level_error(number, turn[at]) > slack * config.level_tolerance { return false }
  }

  true
}
