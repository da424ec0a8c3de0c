// What it means for strokes to expose a row. Only proofs use this, and it shares nothing with the
// code that makes the strokes except the dot clock.

import ./dot_clock { DotClock }
import ./row_buffer { Stroke }

// One row of the bitmap, as the host loaded it.
pub spec data Row { bytes: List<u8>, width: Int }

// Eight dots to a byte, with the first in the highest bit. Nothing outside the image is on.
pub spec fn Row.is_on(self, dot: Int) -> Bool {
  0 <= dot < @width and (((@bytes.get(dot / 8) else 0) >> (7 - dot % 8)) & 1) == 1
}

pub spec fn Row.is_edge(self, dot: Int) -> Bool { @is_on(dot) != @is_on(dot - 1) }

// The dots before `end` that differ from the one before them, in order.
pub spec fn Row.edges_before(self, end: Int) -> [Int] {
  claim every dot in result { 0 <= dot < end }

  if end <= 0 { return [] }
  @edges_before(end - 1) + if @is_edge(end - 1) { [end - 1] } else { [] }
}

// How many edges are before `end`.
pub spec fn Row.rank(self, end: Int) -> Int {
  claim result == @edges_before(end).size

  if end <= 0 { 0 } else { @rank(end - 1) + Int(@is_edge(end - 1)) }
}

pub spec fn Row.edges(self) -> [Int] { @edges_before(@width + 1) }

// Stroke number n goes from edge 2n to edge 2n + 1. The image begins `margin` dots along the clock.
pub spec fn Row.has_stroke(
  self,
  number: Int,
  stroke: Stroke,
  clock: DotClock,
  margin: Int,
) -> Bool {
  0 <= number < @edges().size / 2
    and 0 <= margin <= clock.span - @width
    and stroke.on == clock.tick_of(margin + @edges()[2 * number])
    and stroke.off == clock.tick_of(margin + @edges()[2 * number + 1])
}

pub proof fn rank_grows(row: Row, from: Int, to: Int) {
  require from <= to
  decreases to - from
  claim row.rank(from) <= row.rank(to)

  if from < to { rank_grows(row, from, to - 1) }
}

pub proof fn rank_stays(row: Row, from: Int, to: Int) {
  require from <= to, every dot in from..to { not row.is_edge(dot) }
  decreases to - from
  claim row.rank(from) == row.rank(to)

  if from < to { rank_stays(row, from, to - 1) }
}

pub proof fn edges_alternate(row: Row, end: Int) {
  claim (row.rank(end) % 2 == 1) == row.is_on(end - 1)

  if end > 0 { edges_alternate(row, end - 1) }
}

pub proof fn edge_is_listed(row: Row, dot: Int, end: Int) {
  require 0 <= dot < end, row.is_edge(dot)
  decreases end - dot
  claim row.rank(dot) < row.rank(end) and row.edges_before(end)[row.rank(dot)] == dot

  if dot < end - 1 { edge_is_listed(row, dot, end - 1) }
}
