// Remembers the mirror's latest turn, and judges whether a plate has room to start.
//
// A plate that started right at a limit would soon be spoiled by noise, so it waits for some room.

must not panic

import ./config { Config }
import ./survey { Light }

// A ring with a place for each pulse of a turn. The next pulse replaces the one at `oldest`.
pub type LastTurn { levels: List<u16>, oldest: Size = 0 } where oldest < levels.size

pub fn LastTurn.new(config: Config) -> LastTurn {
  LastTurn { levels: List.filled(config.pulses_per_turn(), u16(0)) }
}

// A pulse that was missed has no level, and keeps the one from the turn before.
pub fn LastTurn.add(edit self, level: u16?) {
  if level is some(sensed) { @levels[@oldest] = sensed }
  @oldest = (@oldest + 1) % @levels.size
}

// How the levels lie against the range, less the room that a plate needs at each end. No level can
// pass 0 or 65,535, so those ends need none.
pub fn LastTurn.light(self, config: Config) -> Light {
  room = min(Int(config.level_tolerance) / 2, (Int(config.max_level) - config.min_level) / 4)
  if config.max_level < 0xffff and @levels.any(level => level > config.max_level - room) {
    return :too_high
  }

  if config.min_level > 0 and @levels.any(level => level < config.min_level + room) {
    return :too_low
  }

  :proper
}
