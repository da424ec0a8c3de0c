import ./helpers { pulses_of, small, unequal }
import ../simulator { Mirror }

// A scanner that's locked on a new table, and the sweep that has just begun.
fn locked_scanner() -> (Scanner, Sweep) {
  var scanner = Scanner(small), mirror = Mirror(small, unequal)
  for pulse in pulses_of(edit mirror, 70) {
    if scanner.on_pulse(pulse) is :began(sweep) { return (scanner, sweep) }
  }

  panic("it never locked")
}

test "a plate waits for its first row, and for a start pulse that's seen" {
  (scanner, sweep) = locked_scanner()
  (is_loaded, is_seen) = (each(true, false), each(true, false))
  var plate = Job(1)
  if is_loaded { plate.note_loaded() }
  expect may_start(plate, scanner, Sweep { ..sweep, is_seen }) == (is_loaded and is_seen)
}
