// What it means for strokes to expose a row, and what's promised of its dots. Only proofs use this,
// and it shares nothing with the code that makes the strokes except the dot clock.

part proofs/bitmap

import ./dot_clock { DotClock }
import ./row_buffer { Stroke }

// One row of the bitmap, as the host loaded it.
pub spec data Row { bytes: List<u8>, width: Int }

// Eight dots to a byte, with the first in the highest bit. Nothing outside the image is on.
pub spec fn Row.is_on(self, dot: Int) -> Bool {
  0 <= dot < @width and (((@bytes.get(dot / 8) else 0) >> (7 - dot % 8)) & 1) == 1
}

// How many of the dots before `end` are on.
pub spec fn Row.lit_before(self, end: Int) -> Int {
  claim 0 <= result <= max(end, 0)

  if end <= 0 { 0 } else { @lit_before(end - 1) + Int(@is_on(end - 1)) }
}

// When one of the row's dots begins. The image begins `margin` dots along the clock.
pub spec fn Row.tick_of(self, clock: DotClock, margin: Int, dot: Int) -> Int {
  if not (0 <= margin <= margin + dot <= clock.span) { return 0 }
  lit = @lit_before(dot)
  clock.lit_ticks(lit) + clock.dark_ticks(margin + dot - lit)
}

// The strokes are in order and apart, and stay inside the image. The laser is on for every tick of
// each dot that's on, and for no tick of any other.
pub spec fn Row.is_exposed_by(self, strokes: [Stroke], clock: DotClock, margin: Int) -> Bool {
  opaque

  0 <= margin <= margin + @width <= clock.span
    and (every at in 1..strokes.size { strokes[at - 1].off < strokes[at].on })
    and (every stroke in strokes {
      @tick_of(clock, margin, 0) <= stroke.on < stroke.off <= @tick_of(clock, margin, @width)
    })
    and every dot in 0..@width {
      every tick in @tick_of(clock, margin, dot)..@tick_of(clock, margin, dot + 1) {
        is_lit(strokes, tick) == @is_on(dot)
      }
    }
}

spec fn is_lit(strokes: [Stroke], tick: Int) -> Bool {
  any stroke in strokes { stroke.on <= tick < stroke.off }
}

// A dot starts within a tick of its ideal time.
pub proof fn dots_do_not_drift(row: Row, clock: DotClock, margin: Int, dot: Int) {
  require 0 <= margin <= margin + dot <= clock.span
  claim (row.tick_of(clock, margin, dot) * clock.span - (margin + dot) * clock.sweep_ticks).abs()
    < clock.span
}

// The dots begin at the start sensor, and end at the end sensor.
pub proof fn ticks_fill_the_sweep(row: Row, clock: DotClock, margin: Int, dot: Int) {
  require 0 <= margin <= margin + dot <= clock.span

  spec tick = row.tick_of(clock, margin, dot)
  claim if margin + dot == 0 { tick == 0 }
  claim if margin + dot < clock.span { tick < clock.sweep_ticks } else { tick == clock.sweep_ticks }
}

// No dot is squeezed out, and no two differ by more than a tick.
pub proof fn dots_are_even(row: Row, clock: DotClock, margin: Int, dot: Int) {
  require 0 <= margin <= margin + dot < clock.span

  spec ticks = row.tick_of(clock, margin, dot + 1) - row.tick_of(clock, margin, dot)
  claim ticks >= 1 and (ticks * clock.span - clock.sweep_ticks).abs() < clock.span
}

// How long the laser is on, over the dots from `from` up to `to`.
spec fn Row.exposed_ticks(self, clock: DotClock, margin: Int, from: Int, to: Int) -> Int {
  decreases max(to - from, 0)

  if to <= from { return 0 }
  ticks = @tick_of(clock, margin, to) - @tick_of(clock, margin, to - 1)
  @exposed_ticks(clock, margin, from, to - 1) + if @is_on(to - 1) { ticks } else { 0 }
}

// In any stretch of a row, the laser is on for its lit dots' share of the sweep, to within a tick.
pub proof fn tints_are_true(row: Row, clock: DotClock, margin: Int, from: Int, to: Int) {
  require margin >= 0, 0 <= from <= to <= clock.span - margin

  spec dots = row.lit_before(to) - row.lit_before(from)
  claim (row.exposed_ticks(clock, margin, from, to) * clock.span - dots * clock.sweep_ticks).abs()
    < clock.span

  lit_dots_add_up(row, clock, margin, from, to)
}
