// Divides one sweep's ticks among its dots.
//
// A dot seldom lasts a whole number of ticks, so some get a spare one. If that went by their places
// alone, the spare ticks could all fall on a tint's lit dots in one line, and on its dark dots in
// the next. So the lit dots and the dark ones are timed apart, and each kind gets its fair share. A
// dot begins once the lit dots before it and the dark ones have both had their time.

// The longest sweep for which `fraction` is fine enough to round every time exactly.
pub const max_sweep_ticks = (1 << 31) - 1

// A number of one sweep's ticks or dots.
pub type Amount = Int where 0 <= it <= max_sweep_ticks

const one_tick: i128 = 1 << 64

// It's short of a half by more than a whole sweep's dots gain from rounding `fraction` up.
const under_half_a_tick = one_tick / 2 - (max_sweep_ticks + 1)

// `span` is the number of dots between the two sensors. One lasts `whole` ticks, and `fraction`
// parts of `one_tick`, rounded up.
pub type DotClock {
  pub readonly sweep_ticks: Int,
  pub readonly span: Int,
  whole: Amount,
  fraction: u64,
} where 1 <= span <= sweep_ticks <= max_sweep_ticks
  claim 0 <= (@whole * one_tick + @fraction) * @span - @sweep_ticks * one_tick < @span

pub fn DotClock.new(sweep_ticks: Int, span: Int) -> DotClock {
  require 1 <= span <= sweep_ticks <= max_sweep_ticks
  claim result.sweep_ticks == sweep_ticks and result.span == span

  fraction = (sweep_ticks % span * one_tick + span - 1) / span
  DotClock { sweep_ticks, span, whole: sweep_ticks / span, fraction: u64(fraction) }
}

// How long this many lit dots last, to the nearest tick. A half is rounded up.
pub inline fn DotClock.lit_ticks(self, dots: Amount) -> Int {
  proved require dots <= @span
  claim -@span < 2 * (result * @span - dots * @sweep_ticks) <= @span

  dots * @whole + Int((i128(dots) * @fraction + one_tick / 2) >> 64)
}

// For dark dots a half is rounded down, or the two times together could be a whole tick out.
pub inline fn DotClock.dark_ticks(self, dots: Amount) -> Int {
  proved require dots <= @span
  claim -@span <= 2 * (result * @span - dots * @sweep_ticks) < @span

  dots * @whole + Int((i128(dots) * @fraction + under_half_a_tick) >> 64)
}
