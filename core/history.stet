// What the host has loaded and been given for one plate. Only proofs use it, so it costs nothing.

import ../plate { Line }
import ./bitmap { Row }
import ./config { Config }
import ./dot_clock { DotClock }
import ./row_buffer { Stroke }

// A line, the clock that times its dots, and the strokes that have been returned for it.
pub spec data Given { line: Line, clock: DotClock, strokes: List<Stroke> = [] }

pub spec data History { rows: List<Row> = [], lines: List<Given> = [] }

// Every row was given once, in order, on one face after another, with exactly its dots.
pub spec fn History.is_true_plate(self, machine: Config, height: Int) -> Bool {
  @rows.size == height
    and @lines.size == height
    and @is_in_order(machine)
    and @has_exposed(machine, height)
}

pub spec fn History.is_in_order(self, machine: Config) -> Bool {
  opaque

  (every number, given in @lines { given.line.row == number }) and every number in 1..@lines.size {
    @lines[number].line.face == (@lines[number - 1].line.face + 1) % machine.faces
  }
}

pub spec fn History.powers(self) -> [Int] {
  opaque

  claim result.size == @lines.size

  @lines.map(given => Int(given.line.power))
}

// From each line to the one a turn later, the power moves by at most a thousandth, rounded up.
pub spec fn is_smooth(powers: [Int], faces: Int) -> Bool {
  opaque

  faces > 0
    and every number in faces..powers.size { is_small_step(powers[number - faces], powers[number]) }
}

pub spec fn is_small_step(power: Int, next_power: Int) -> Bool {
  (next_power - power).abs() <= min(power, next_power).ceil_div(1000)
}

// Whether this many of the first rows got exactly their dots.
pub spec fn History.has_exposed(self, machine: Config, count: Int) -> Bool {
  count <= @rows.size and count <= @lines.size and every number in 0..count {
    @rows[number].is_exposed_by(@lines[number].strokes, @lines[number].clock, machine.margin)
  }
}

pub spec fn History.with_row(self, row: Row) -> History {
  claim result.powers() == @powers()
  claim every machine: Config { not @is_in_order(machine) or result.is_in_order(machine) }

  History { ..self, rows: @rows + [row] }
}

pub spec fn History.with_line(self, line: Line, clock: DotClock) -> History {
  claim result.powers() == @powers() + [Int(line.power)]
  claim every machine: Config {
    if @is_in_order(machine)
        and line.row == @lines.size
        and (line.row == 0 or line.face == (@lines[line.row - 1].line.face + 1) % machine.faces) {
      result.is_in_order(machine)
    }
  }

  History { ..self, lines: @lines + [Given { line, clock }] }
}

// Strokes belong to the latest line.
pub spec fn History.with_strokes(self, strokes: [Stroke]) -> History {
  claim result.powers() == @powers()
  claim every machine: Config { not @is_in_order(machine) or result.is_in_order(machine) }

  last = @lines.last() else return self
  given = Given { ..last, strokes: last.strokes + strokes }
  History { ..self, lines: @lines.with_item_at(@lines.size - 1, given) }
}
