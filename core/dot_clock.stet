// Divides one sweep's ticks among its dots.
//
// A dot seldom lasts a whole number of ticks. Each boundary is rounded to a tick by itself, so the
// dots that get an extra tick are spread evenly along the line, and no error builds up.

// The longest sweep whose length still fits in an Int with its fraction.
pub const max_sweep_ticks = (1 << 31) - 1

const one_tick = 1 << 32

// `span` is the number of dots between the two sensors, and `step` is the length of one, in
// fractions of a tick.
pub type DotClock { pub readonly span: Int, step: Int }
  where 1 <= span <= max_sweep_ticks, one_tick <= step, step <= max_sweep_ticks * one_tick / span

pub fn DotClock.new(sweep_ticks: Int, span: Int) -> DotClock {
  require 1 <= span <= sweep_ticks <= max_sweep_ticks

  // The dots fill the sweep exactly.
  claim result.span == span and result.tick_of(0) == 0 and result.tick_of(span) == sweep_ticks

  DotClock { span, step: sweep_ticks * one_tick / span }
}

// When the beam reaches a dot, in ticks after the start sensor.
pub fn DotClock.tick_of(self, dot: Int) -> u32 {
  require 0 <= dot <= @span

  u32((dot * @step + one_tick / 2) >> 32)
}

// No dot is squeezed out, and no two differ by more than a tick.
pub proof fn dots_are_even(clock: DotClock, a: Int, b: Int) {
  require 0 <= a < clock.span, 0 <= b < clock.span
  claim clock.tick_of(a) < clock.tick_of(a + 1)
  claim clock.tick_of(a + 1) - clock.tick_of(a) <= clock.tick_of(b + 1) - clock.tick_of(b) + 1
}

pub proof fn ticks_are_in_order(clock: DotClock, a: Int, b: Int) {
  require 0 <= a <= clock.span, 0 <= b <= clock.span
  claim (clock.tick_of(a) < clock.tick_of(b)) == (a < b)
}

// Every dot is within a tick of its ideal time, which is dot * sweep_ticks / span.
pub proof fn dots_do_not_drift(sweep_ticks: Int, span: Int, dot: Int) {
  require 1 <= span <= sweep_ticks <= max_sweep_ticks, 0 <= dot <= span
  claim -span < DotClock(sweep_ticks, span).tick_of(dot) * span - dot * sweep_ticks < span
}
