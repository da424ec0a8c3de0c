// Describes the machine, and says what can be believed of its sensors.

// A length of time, in ticks of the counter that times the sensors and the laser. The limit keeps
// the fixed-point arithmetic within 64 bits. At 1 GHz it's about a second.
pub type Ticks = Int where 1 <= it <= 1 << 30

// Every face and every dot takes at least a tick of a turn, so they have the same limit.
pub type Count = Int where 1 <= it <= 1 << 30

pub data Config {
  faces: Count,
  // One turn of the mirror at its proper speed, and how far from that a turn may be. The driver's
  // estimate has to stay within that too, and it has `faces` times the sensors' noise.
  turn_ticks: Ticks,
  turn_tolerance: Ticks,
  // From the start sensor to the end sensor, at that speed. The driver only locks if every real
  // sweep is within an eighth of this, and every gap between sweeps within an eighth of what's left
  // of a face's time. So if sweeps take 90% of a turn, it has to be right to about 1%.
  sweep_ticks: Ticks,
  // How far a pulse's time and level may be from what's expected of its face. Allow about eight
  // times the sensors' noise. Faults that are smaller than these go unnoticed.
  timing_tolerance: Ticks,
  level_tolerance: u16,
  // The range of a pulse's proper levels, including both ends. Put `max_level` below the level at
  // which the sensors saturate, since faces that reach it all look alike.
  min_level: u16 = 0,
  max_level: u16 = 65_534,
  // In dots: the distance between the sensors, from the start sensor to the image, and across it.
  span: Count,
  margin: Count,
  width: Count,
  // The laser's setting for an average face, and the highest that it may ever be given.
  power: u16,
  max_power: u16,
  // The level at which `power` gives the right exposure. With it, each face's power is set for its
  // own level, and follows that as it drifts. Without it, the faces are only evened out.
  reference_level: u16? = none,
}

pub type ConfigError =
  | turn_tolerance_too_wide
  | pulses_too_close
  | clock_too_slow
  | image_too_near_sensor
  | power_above_limit
  | turn_tolerance_too_narrow
  | level_range_empty
  | reference_out_of_range

ConfigError is Shown {
  fn text(self) -> Text {
    match self {
      :turn_tolerance_too_wide => "turn_tolerance is over 1/32 of turn_ticks"
      :pulses_too_close => "a sweep, and the gap after it, must each last 8 timing tolerances"
      :clock_too_slow => "a dot must last at least 2 ticks"
      :image_too_near_sensor => "the image must be 4 timing tolerances inside both sensors"
      :power_above_limit => "power is above max_power"
      :turn_tolerance_too_narrow => "turn_tolerance must be at least faces * timing_tolerance / 2"
      :level_range_empty => "min_level is above max_level"
      :reference_out_of_range => "reference_level is 0, or outside min_level to max_level"
    }
  }
}

// What the rest of the driver relies on, of a machine that has no error.
pub spec fn Config.is_workable(self) -> Bool {
  32 * @turn_tolerance <= @turn_ticks
    and @faces * @timing_tolerance <= 2 * @turn_tolerance
    and @sweep_ticks >= 8
    and @flyback_ticks() >= 8
    and 2 * @span <= @sweep_ticks
    and @margin + @width < @span
    and @min_level <= @max_level
}

pub fn Config.error(self) -> ConfigError? {
  claim never panics
  claim if result is none { @is_workable() }
  claim if result is none and @reference_level is some(level) {
    level > 0 and @min_level <= level <= @max_level
  }

  // A wider range of speeds could make a missed pulse look like a slow mirror.
  if @turn_tolerance * 32 > @turn_ticks { return :turn_tolerance_too_wide }

  // One pulse mustn't be mistaken for the next.
  if min(@sweep_ticks, @flyback_ticks()) < 8 * @timing_tolerance { return :pulses_too_close }

  // One pulse can move the estimate of a turn this far, so noise would pass for a wrong speed.
  if @faces * @timing_tolerance > 2 * @turn_tolerance { return :turn_tolerance_too_narrow }

  // The fastest face, at the highest speed, still needs a tick for each dot.
  if @sweep_ticks < 2 * @span { return :clock_too_slow }

  // A start pulse is only known to be missing once it's overdue, and the first dot comes after
  // that.
  clearance = min(@margin, @span - @margin - @width)
  if clearance * @sweep_ticks / @span < 4 * @timing_tolerance { return :image_too_near_sensor }

  if @power > @max_power { return :power_above_limit }
  if @min_level > @max_level { return :level_range_empty }
  reference = try @reference_level
  if reference == 0 or not @is_proper_level(reference) { :reference_out_of_range } else { none }
}

// From the end sensor to the next face's start sensor, at the proper speed.
pub fn Config.flyback_ticks(self) -> Int { @turn_ticks / @faces - @sweep_ticks }

pub fn Config.pulses_per_turn(self) -> Int { 2 * @faces }

pub fn Config.is_at_speed(self, turn_ticks: Int) -> Bool {
  @turn_ticks - @turn_tolerance <= turn_ticks <= @turn_ticks + @turn_tolerance
}

pub fn Config.is_proper_level(self, level: u16) -> Bool { @min_level <= level <= @max_level }

// The size of one bitmap row, at eight dots to a byte.
pub fn Config.row_bytes(self) -> Size { @width.ceil_div(8) }
