// Judges levels against the machine's range.

must not panic

import ./config { Config }

pub type Light = proper | too_low | too_high

// How the items' levels lie against the range, less `room` at each end. No level can pass 0 or
// 65,535, so those ends need none. If some are too high and some too low, it's `too_high`.
pub fn judge_light<T>(config: Config, items: [T], level_of: fn(T) -> u16, room: u16 = 0) -> Light {
  highest = if config.max_level == 0xffff { 0xffff } else { Int(config.max_level) - room }
  lowest = if config.min_level == 0 { 0 } else { Int(config.min_level) + room }
  if items.any(item => level_of(item) > highest) { return :too_high }
  if items.any(item => level_of(item) < lowest) { :too_low } else { :proper }
}
