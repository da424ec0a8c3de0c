// The steps that prove what bitmap.stet promises.

part of bitmap

proof fn lit_dots_add_up(row: Row, clock: DotClock, margin: Int, from: Int, to: Int) {
  require margin >= 0, 0 <= from <= to <= clock.span - margin
  decreases to - from
  claim row.exposed_ticks(clock, margin, from, to)
    == clock.lit_ticks(row.lit_before(to)) - clock.lit_ticks(row.lit_before(from))

  if from < to { lit_dots_add_up(row, clock, margin, from, to - 1) }
}

proof fn ticks_grow(row: Row, clock: DotClock, margin: Int, from: Int, to: Int) {
  require margin >= 0, 0 <= from < to <= clock.span - margin
  decreases to - from
  claim row.tick_of(clock, margin, from) < row.tick_of(clock, margin, to)

  dots_are_even(row, clock, margin, to - 1)
  if from < to - 1 { ticks_grow(row, clock, margin, from, to - 1) }
}

proof fn ticks_are_in_order(row: Row, clock: DotClock, margin: Int, a: Int, b: Int) {
  require margin >= 0, 0 <= a <= clock.span - margin, 0 <= b <= clock.span - margin
  claim (row.tick_of(clock, margin, a) < row.tick_of(clock, margin, b)) == (a < b)

  if a != b { ticks_grow(row, clock, margin, min(a, b), max(a, b)) }
}

// The rest of this file shows that strokes from edge to edge expose the row.

pub spec fn Row.is_edge(self, dot: Int) -> Bool { @is_on(dot) != @is_on(dot - 1) }

// The dots before `end` that differ from the one before them, in order.
pub spec fn Row.edges_before(self, end: Int) -> [Int] {
  claim every dot in result { 0 <= dot < end }

  if end <= 0 { return [] }
  @edges_before(end - 1) + if @is_edge(end - 1) { [end - 1] } else { [] }
}

// How many edges are before `end`.
pub spec fn Row.rank(self, end: Int) -> Int {
  claim result == @edges_before(end).size

  if end <= 0 { 0 } else { @rank(end - 1) + Int(@is_edge(end - 1)) }
}

pub spec fn Row.edges(self) -> [Int] { @edges_before(@width + 1) }

// Stroke number n goes from edge 2n to edge 2n + 1.
pub spec fn Row.has_stroke(
  self,
  number: Int,
  stroke: Stroke,
  clock: DotClock,
  margin: Int,
) -> Bool {
  0 <= number < @edges().size / 2
    and 0 <= margin <= clock.span - @width
    and stroke.on == @tick_of(clock, margin, @edges()[2 * number])
    and stroke.off == @tick_of(clock, margin, @edges()[2 * number + 1])
}

// Whether these are the row's first strokes.
pub spec fn Row.starts_with(self, strokes: [Stroke], clock: DotClock, margin: Int) -> Bool {
  every number, stroke in strokes { @has_stroke(number, stroke, clock, margin) }
}

pub proof fn rank_grows(row: Row, from: Int, to: Int) {
  require from <= to
  decreases to - from
  claim row.rank(from) <= row.rank(to)

  if from < to { rank_grows(row, from, to - 1) }
}

pub proof fn rank_stays(row: Row, from: Int, to: Int) {
  require from <= to, every dot in from..to { not row.is_edge(dot) }
  decreases to - from
  claim row.rank(from) == row.rank(to)

  if from < to { rank_stays(row, from, to - 1) }
}

pub proof fn edges_alternate(row: Row, end: Int) {
  claim (row.rank(end) % 2 == 1) == row.is_on(end - 1)

  if end > 0 { edges_alternate(row, end - 1) }
}

pub proof fn edge_is_listed(row: Row, dot: Int, end: Int) {
  require 0 <= dot < end, row.is_edge(dot)
  decreases end - dot
  claim row.rank(dot) < row.rank(end) and row.edges_before(end)[row.rank(dot)] == dot

  if dot < end - 1 { edge_is_listed(row, dot, end - 1) }
}

proof fn rank_of_listed(row: Row, number: Int, end: Int) {
  require 0 <= number < row.rank(end)
  claim row.is_edge(row.edges_before(end)[number])
  claim row.rank(row.edges_before(end)[number]) == number

  if number < row.rank(end - 1) { rank_of_listed(row, number, end - 1) }
}

proof fn listed_before(row: Row, number: Int, dot: Int) {
  require 0 <= number < row.edges().size
  claim (row.edges()[number] < dot) == (number < row.rank(dot))

  rank_of_listed(row, number, row.width + 1)
}

// How many dots the first strokes cover.
pub spec fn Row.lit_in(self, strokes: Int) -> Int {
  if strokes <= 0 { 0 } else { @lit_before(@edges().get(2 * strokes - 1) else 0) }
}

// From one edge to the next, the dots are all on or all off.
proof fn run_is_alike(row: Row, from: Int, to: Int) {
  require 0 <= from <= to, row.rank(from + 1) >= row.rank(to)
  decreases to - from
  claim row.lit_before(to) == row.lit_before(from) + if row.is_on(from) { to - from } else { 0 }

  if from == to { return }
  edges_alternate(row, from + 1)
  edges_alternate(row, to)
  run_is_alike(row, from, to - 1)
}

pub proof fn stroke_adds_its_dots(row: Row, number: Int) {
  require 0 <= number < row.edges().size / 2

  spec on = row.edges()[2 * number]
  spec off = row.edges()[2 * number + 1]
  claim row.lit_before(on) == row.lit_in(number)
  claim row.lit_before(off) == row.lit_in(number + 1) == row.lit_in(number) + off - on

  gap = if number == 0 { 0 } else { row.edges()[2 * number - 1] }
  if number > 0 { rank_of_listed(row, 2 * number - 1, row.width + 1) }
  rank_of_listed(row, 2 * number, row.width + 1)
  rank_of_listed(row, 2 * number + 1, row.width + 1)
  if number > 0 { listed_before(row, 2 * number - 1, on) }
  listed_before(row, 2 * number, off)
  edges_alternate(row, on + 1)

  // The gap before the stroke adds no lit dots, and the stroke adds all of its own.
  run_is_alike(row, gap, on)
  run_is_alike(row, on, off)
}

// Edges come at different times, in order, and inside the image.
pub proof fn edges_are_in_order(row: Row, clock: DotClock, margin: Int, number: Int) {
  require 0 <= margin <= margin + row.width <= clock.span, 1 <= number < row.edges().size
  claim row.tick_of(clock, margin, 0)
    <= row.tick_of(clock, margin, row.edges()[number - 1])
    < row.tick_of(clock, margin, row.edges()[number])
    <= row.tick_of(clock, margin, row.width)

  rank_of_listed(row, number, row.width + 1)
  listed_before(row, number - 1, row.edges()[number])
  ticks_are_in_order(row, clock, margin, row.edges()[number - 1], row.edges()[number])
}

pub proof fn edges_never_go_back(row: Row, clock: DotClock, margin: Int, a: Int, b: Int) {
  require 0 <= margin <= margin + row.width <= clock.span, 0 <= a <= b < row.edges().size
  decreases b - a
  claim row.tick_of(clock, margin, row.edges()[a]) <= row.tick_of(clock, margin, row.edges()[b])

  if a < b {
    edges_never_go_back(row, clock, margin, a, b - 1)
    edges_are_in_order(row, clock, margin, b)
  }
}

// An edge has come by some tick of a dot just if it's one of those up to that dot.
proof fn edge_has_come(row: Row, clock: DotClock, margin: Int, number: Int, dot: Int, tick: Int) {
  require 0 <= margin <= margin + row.width <= clock.span, 0 <= number < row.edges().size
  require 0 <= dot < row.width,
    row.tick_of(clock, margin, dot) <= tick < row.tick_of(clock, margin, dot + 1)
  claim (row.tick_of(clock, margin, row.edges()[number]) <= tick) == (number < row.rank(dot + 1))

  listed_before(row, number, dot + 1)
  ticks_are_in_order(row, clock, margin, dot + 1, row.edges()[number])
}

proof fn dot_is_exposed(
  row: Row,
  strokes: [Stroke],
  clock: DotClock,
  margin: Int,
  dot: Int,
  tick: Int,
) {
  require 0 <= margin <= margin + row.width <= clock.span
  require row.starts_with(strokes, clock, margin), 2 * strokes.size == row.edges().size
  require 0 <= dot < row.width,
    row.tick_of(clock, margin, dot) <= tick < row.tick_of(clock, margin, dot + 1)
  claim is_lit(strokes, tick) == row.is_on(dot)

  rank = row.rank(dot + 1)
  prove every number, stroke in strokes {
    (stroke.on <= tick < stroke.off) == (rank == 2 * number + 1)
  } by {
    edge_has_come(row, clock, margin, 2 * number, dot, tick)
    edge_has_come(row, clock, margin, 2 * number + 1, dot, tick)
  }

  edges_alternate(row, dot + 1)
  rank_grows(row, dot + 1, row.width + 1)
  if rank % 2 == 1 { prove strokes[rank / 2].on <= tick < strokes[rank / 2].off }
}

pub proof fn all_strokes_expose_the_row(row: Row, strokes: [Stroke], clock: DotClock, margin: Int) {
  require 0 <= margin <= margin + row.width <= clock.span
  require row.starts_with(strokes, clock, margin), 2 * strokes.size == row.edges().size
  claim row.is_exposed_by(strokes, clock, margin)

  prove every at in 1..strokes.size { strokes[at - 1].off < strokes[at].on } by {
    edges_are_in_order(row, clock, margin, 2 * at)
  }

  prove every at, stroke in strokes {
    row.tick_of(clock, margin, 0) <= stroke.on < stroke.off <= row.tick_of(clock, margin, row.width)
  } by {
    edges_are_in_order(row, clock, margin, 2 * at + 1)
  }

  prove every dot in 0..row.width {
    every tick in row.tick_of(clock, margin, dot)..row.tick_of(clock, margin, dot + 1) {
      is_lit(strokes, tick) == row.is_on(dot)
    }
  } by {
    dot_is_exposed(row, strokes, clock, margin, dot, tick)
  }
}
