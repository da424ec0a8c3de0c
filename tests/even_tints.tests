// Lines with the same row cover the same share of each inch (rule 6 of NOTES.md).

import ../core/helpers { pulses_of }
import ../plate { Config, Driver, Stroke }
import ../simulator { Face, Mirror, Trace }
import ./helpers/machines { readme_machine, slow_counter_machine }
import ./helpers/rig { Rig }

// README's image has 14 inches of this many dots.
const inch = 2400

// A plate whose rows all repeat `pattern`, on a mirror with no noise and these stretches.
fn tint_plate(machine: Config, stretches: [Int], pattern: [u8]) -> Rig {
  faces = stretches.map(ticks => Face { stretch: F64(ticks), reflectivity: 0.85 })
  var rig = Rig(Mirror(machine, faces), 12)
  rig.rows.fill(List.filled_by(machine.row_bytes(), at => pattern[at % pattern.size]))
  rig.run()
  rig
}

// How many dots' worth of the plate a line exposed, in the inch that begins at this dot.
fn covered(trace: Trace, first: Int) -> F64 {
  trace.marks.sum(mark => max(min(mark.to, F64(first + inch)) - max(mark.from, F64(first)), 0.0))
}

// In eighths of a tick. A dot's spare ticks then repeat as often as a tint's dots do.
type DotLength = Int where 16 <= it <= 200

type Pattern = List<u8> where 1 <= it.size <= 5

test "a tint's lines cover the same share of each inch, to within half a point" {
  (machine, pattern) = each<(Config, List<u8>)>(
    (slow_counter_machine, [0xaa]),
    (slow_counter_machine, [0x03, 0x80]),
    (Config { ..readme_machine, sweep_ticks: 717_500 }, [0xaa]),
    (Config { ..readme_machine, sweep_ticks: 717_500 }, [0x03, 0x80]),
    (Config { ..readme_machine, sweep_ticks: 708_750 }, [0xaa]),
    (Config { ..readme_machine, sweep_ticks: 708_750 }, [0xcc]),
    (Config { ..readme_machine, sweep_ticks: 708_750 }, [0x03, 0x80]),
    (readme_machine, [0xaa]),
    (readme_machine, [0x03, 0x80]),
  )

  rig = tint_plate(machine, [2, -2, 2, -2, 2, -2], pattern)
  expect rig.driver.status() == :good and rig.traces.size == 12
  for first in 0..machine.width by inch {
    percents = rig.traces.map(trace => 100.0 * covered(trace, first) / F64(inch))
    for percent in percents { expect percents.all(other => percent - other <= 0.5) }
  }
}

// It judges the plate against the bitmap alone, so it holds for any way of timing the dots.
test "on any machine, a line exposes any inch for as long as its row says, to within a tick" (
  eighths: DotLength,
  stretches: [i8; 6],
  pattern: Pattern,
  margin: u8,
  first: u8,
) {
  sweep_ticks = 3200 * eighths / 8
  machine = Config {
    ..slow_counter_machine,
    turn_ticks: 12 * sweep_ticks,
    sweep_ticks,
    span: 3200,
    margin: 8 + Int(margin),
    width: 2700,
  }

  rig = tint_plate(machine, stretches.map(ticks => Int(ticks)), pattern)
  expect rig.driver.status() == :good
  dots = rig.wanted_dots(0)
  wanted = dots.count(dot => first <= dot < Int(first) + inch)
  for trace in rig.traces[..6] {
    tick = F64(machine.span) / F64(sweep_ticks + stretches[trace.face])
    expect (covered(trace, first) - F64(wanted)).abs() <= 1.000001 * tick
  }
}

test "dots of two and a half ticks share out the spare ticks, among the lit ones too" {
  machine = slow_counter_machine
  var driver = Driver(machine), mirror = Mirror(machine, [Face { reflectivity: 0.85 }; 6])
  var strokes = List.filled(machine.width, Stroke {})
  driver.begin_plate(1)
  driver.load_row(List.filled(machine.row_bytes(), u8(0xaa)))
  for pulse in pulses_of(edit mirror, 12 * 6) {
    if driver.on_pulse(pulse) is not none {
      strokes.truncate(driver.next_strokes(pulse.time, edit strokes))
    }
  }

  expect driver.status() == :good and strokes.size == 16_800
  expect strokes[..4] == [
    Stroke { on: 1750, off: 1753 },
    Stroke { on: 1755, off: 1757 },
    Stroke { on: 1760, off: 1763 },
    Stroke { on: 1765, off: 1767 },
  ]

  expect strokes.last() == Stroke { on: 85_745, off: 85_747 }
}
