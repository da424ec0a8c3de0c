// Remembers the mirror's latest turn, and judges whether a plate has room to start.
//
// A plate that started right at a limit would soon be spoiled by noise, so it waits for some room.

must not panic

import ./config { Config }
import ./light { Light, judge_light }
import ./pulse { max_bridged_time }

// A missed pulse counts as coming when it was due.
type PulseTime = Int where 0 <= it <= max_bridged_time

// The lists are rings, with a place for each pulse of a turn. The next pulse goes at `oldest`.
pub type LastTurn {
  times: List<PulseTime>,
  levels: List<u16>,
  oldest: Size = 0,
  // From the latest pulse back to the same one a turn before. The tracker's estimate is more up to
  // date, but has far more noise, so a plate could start on a lucky one.
  ticks: Int = 0,
} where oldest < levels.size, times.size == levels.size

// What README.md promises of the turn before a plate starts.
pub spec fn LastTurn.has_room(self, config: Config) -> Bool {
  opaque

  4 * (@ticks - config.turn_ticks).abs() <= 3 * config.turn_tolerance + 3
    and every level in @levels { is_well_inside(config, level) }
}

spec fn is_well_inside(config: Config, level: Int) -> Bool {
  (config.min_level == 0 or is_room_enough(config, level - config.min_level))
    and (config.max_level == 65_535 or is_room_enough(config, config.max_level - level))
}

spec fn is_room_enough(config: Config, room: Int) -> Bool {
  2 * room + 1 >= config.level_tolerance or 4 * room + 3 >= config.max_level - config.min_level
}

pub fn LastTurn.new(config: Config) -> LastTurn {
  size = config.pulses_per_turn()
  LastTurn { times: List.filled(size, 0), levels: List.filled(size, u16(0)) }
}

// A pulse that was missed has no level, and keeps the one from the turn before.
pub fn LastTurn.add(edit self, time: PulseTime, level: u16?) {
  @ticks = time - @times[@oldest]
  @times[@oldest] = time
  if level is some(sensed) { @levels[@oldest] = sensed }
  @oldest = (@oldest + 1) % @levels.size
}

// Whether the turn left a quarter of its tolerance to spare.
pub fn LastTurn.is_well_at_speed(self, config: Config) -> Bool {
  most_error = config.turn_tolerance - config.turn_tolerance / 4
  config.turn_ticks - most_error <= @ticks <= config.turn_ticks + most_error
}

// How the levels lie against the range, less the room that a plate needs at each end.
pub fn LastTurn.light(self, config: Config) -> Light {
  require config.min_level <= config.max_level

  room = min(config.level_tolerance / 2, (config.max_level - config.min_level) / 4)
  judge_light(config, @levels, level => level, room)
}
