// Divides one sweep's ticks among its dots.
//
// A dot seldom lasts a whole number of ticks, so some get a spare one. If that went by their places
// alone, the spare ticks could all fall on a tint's lit dots in one line, and on its dark dots in
// the next. So the lit dots and the dark ones are timed apart, and each kind gets its fair share. A
// dot begins once the lit dots before it and the dark ones have both had their time.

// The longest sweep for which `fraction` is fine enough to round every time exactly.
pub const max_sweep_ticks = (1 << 31) - 1

// A number of one sweep's ticks or dots.
pub type Amount = Int where 0 <= it <= max_sweep_ticks

const one_tick: i128 = 1 << 64

// `span` is the number of dots between the two sensors. One lasts `whole` ticks, and `fraction`
// parts of `one_tick`, rounded up.
pub type DotClock {
  pub readonly sweep_ticks: Int,
  pub readonly span: Int,
  whole: Amount,
  fraction: u64,
} where 1 <= span <= sweep_ticks <= max_sweep_ticks
  claim 0 <= (@whole * one_tick + @fraction) * @span - @sweep_ticks * one_tick < @span

pub fn DotClock.new(sweep_ticks: Int, span: Int) -> DotClock {
  require 1 <= span <= sweep_ticks <= max_sweep_ticks
  claim result.sweep_ticks == sweep_ticks and result.span == span

  fraction = (sweep_ticks % span * one_tick + span - 1) / span
  DotClock { sweep_ticks, span, whole: sweep_ticks / span, fraction: u64(fraction) }
}

// How long this many lit dots last, to the nearest tick. A half is rounded up.
pub inline fn DotClock.lit_ticks(self, dots: Amount) -> Int {
  proved require dots <= @span
  claim -@span < 2 * (result * @span - dots * @sweep_ticks) <= @span

  spec excess = (@whole * one_tick + @fraction) * @span - @sweep_ticks * one_tick
  prove 0 <= dots * excess < one_tick / 2
  spare = spare_ticks(dots, @fraction)
  prove -one_tick * @span <= 2 * (dots * @fraction - spare * one_tick) * @span < one_tick * @span
  dots * @whole + spare
}

// For dark dots a half is rounded down, or the two times together could be a whole tick out.
pub inline fn DotClock.dark_ticks(self, dots: Amount) -> Int {
  proved require dots <= @span
  claim -@span <= 2 * (result * @span - dots * @sweep_ticks) < @span

  // This fraction is just under the true one, so a half falls short.
  fraction = max(@fraction, 1) - 1
  spec lack = @sweep_ticks * one_tick - (@whole * one_tick + fraction) * @span
  prove 0 <= dots * lack < one_tick / 2
  spare = spare_ticks(dots, fraction)
  prove -one_tick * @span <= 2 * (dots * fraction - spare * one_tick) * @span < one_tick * @span
  dots * @whole + spare
}

// `dots * fraction / one_tick`, to the nearest whole number. An i128 would be far slower in a build
// that isn't optimized.
inline fn spare_ticks(dots: Amount, fraction: u64) -> Int {
  claim -one_tick <= 2 * (dots * fraction - result * one_tick) < one_tick

  Int((u64(2 * dots).mul_high(fraction) + 1) >> 1)
}
