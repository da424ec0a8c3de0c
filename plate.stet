// A driver for a laser plate writer, which corrects for the unequal faces of its spinning mirror.

pub module

import ./core/config
import ./core/pulse

pub type Config = config.Config
pub type ConfigError = config.ConfigError
pub type Count = config.Count
pub type Ticks = config.Ticks
pub type Time = pulse.Time
pub type Sensor = pulse.Sensor
pub type Pulse = pulse.Pulse
