// Writes whole plates on the simulator, and keeps what really happened there.

import random
import ../../core/helpers { unequal }
import ../../plate { Config, Driver, Lock, Loss, Pulse, Sensor }
import ../../simulator { Face, Mirror, Sweep, Trace, full_level }
import ./machines { readme_machine }

pub data Rig {
  mirror: Mirror,
  driver: Driver,
  rows: List<List<u8>>,
  traces: List<Trace> = [],
  // The level at which the sensors saturate.
  top_level: u16 = 65_535,
  // What's added to the level of each start pulse, and of each end pulse.
  sensor_bias: [Int; 2] = [0, 0],
}

// A new driver on this mirror, with a plate of random rows already begun.
pub fn Rig.new(take mirror: Mirror, height: Size) -> Rig {
  var driver = Driver(mirror.config), rng = random.new(height)
  driver.begin_plate(height)
  rows = List.filled_by(height, _ => rng.bytes(mirror.config.row_bytes()))
  Rig { mirror, driver, rows }
}

// A steady mirror with no noise, whose faces all give the level 17,000. Their sweeps differ in
// length, and start at different times. The rows have few dots, since they're wide.
pub fn Rig.with_unequal_sweeps(height: Size, machine: Config = readme_machine) -> Rig {
  var rig = Rig(Mirror(machine, unequal.map(face => Face { ..face, reflectivity: 0.85 })), height)
  for edit row in rig.rows { row[4..row.size - 4].fill(0) }
  rig
}

// As `with_unequal_sweeps`, but the sweeps are equally long, so a face's power only depends on its
// level.
pub fn Rig.with_equal_sweeps(height: Size, machine: Config = readme_machine) -> Rig {
  var rig = Rig.with_unequal_sweeps(height, machine)
  for edit face in rig.mirror.faces { face.stretch = 0.0 }
  rig
}

// As `with_equal_sweeps`, but the sensors have noise. The rows are narrow, since there are many.
pub fn Rig.with_sensor_noise(height: Size, machine: Config = readme_machine) -> Rig {
  var rig = Rig.with_equal_sweeps(height, Config { ..machine, width: 64 })
  rig.mirror.jitter = 1.5
  rig.mirror.level_noise = 30.0
  rig
}

// The mirror of README's example, which is still spinning up. Its faces differ in timing and light,
// its motor wanders and its sensors have noise. The rows are narrow, since there are many.
pub fn Rig.with_every_flaw(seed: Int, height: Size, machine: Config = readme_machine) -> Rig {
  Rig(Mirror.realistic(Config { ..machine, width: 64 }, seed), height)
}

// These begin, feed and end a plate.

// Begins another plate with the same rows.
pub fn Rig.begin_plate(edit self, exposure: Int = 100) { @driver.begin_plate(@rows.size, exposure) }

// This fails unless the plate is good.
pub fn Rig.end_good_plate(edit self) {
  @driver.end_plate()
  @traces.clear()
}

// Ends the plate, whatever its verdict.
pub fn Rig.discard_plate(edit self) {
  @driver.end_plate() catch _ {}
  @traces.clear()
}

pub fn Rig.is_busy(self) -> Bool { @driver.status() is :waiting | :writing }

pub fn Rig.feed(edit self) {
  while @driver.wanted_row() is some(row) { @driver.load_row(@rows[row]) }
}

// These change the mirror.

pub fn Rig.set_level(edit self, face: Int, level: Int) {
  @mirror.faces[face].reflectivity = F64(level) / full_level
}

pub fn Rig.set_levels(edit self, level: Int) {
  for face in 0..@mirror.faces.size { @set_level(face, level) }
}

// Holds the motor at the speed at which a turn is this many ticks too long, apart from its wander.
pub fn Rig.set_lag(edit self, ticks: F64) {
  turn_ticks = F64(@mirror.config.turn_ticks)
  @mirror.speed = turn_ticks / (turn_ticks + ticks)
  @mirror.target_speed = @mirror.speed
}

// These run one sweep.

// Loads the rows that are wanted, and returns the next sweep as these sensors see it.
pub fn Rig.next_sweep(edit self) -> Sweep {
  @feed()
  var sweep = @mirror.next_sweep()
  for edit pulse in sweep.pulses {
    pulse.level = u16(min(@sensor_bias[Int(pulse.sensor)] + pulse.level, @top_level))
  }

  sweep
}

pub fn Rig.play(edit self, sweep: Sweep) { @traces.append(@mirror.play(sweep, edit @driver)) }

pub fn Rig.step(edit self, missed: [Sensor] = []) {
  var sweep = @next_sweep()
  sweep.pulses.retain(pulse => not missed.has(pulse.sensor))
  @play(sweep)
}

pub fn Rig.step_with_stray(edit self, sensor: Sensor, level: u16, delay: Int = 350_000) {
  var sweep = @next_sweep()
  add_stray(edit sweep, sensor, level, delay)
  @play(sweep)
}

// The end pulse is passed on again, with a time that's 1,000 ticks earlier.
pub fn Rig.step_with_backdated_pulse(edit self) {
  var sweep = @next_sweep()
  end = sweep.pulses[1]
  sweep.pulses.push(Pulse { ..end, time: end.time - 1000 })
  @play(sweep)
}

// Adds a stray pulse between the sweep's two, this many ticks after the first.
pub fn add_stray(edit sweep: Sweep, sensor: Sensor, level: u16, delay: Int = 350_000) {
  sweep.pulses.insert(1, Pulse { sensor, time: sweep.pulses[0].time + delay, level })
}

pub type Mishap =
  | calm
  | miss(Sensor)
  | stray(sensor: Sensor, place: u8, level: u16)
  | shift(sensor: Sensor, ticks: i8)
  | skip_loading
  | outage(u8)

pub fn Rig.suffer(edit self, mishap: Mishap) {
  if mishap is not :skip_loading { @feed() }
  var sweep = @mirror.next_sweep()
  match mishap {
    :calm | :skip_loading => {}
    :miss(sensor) => sweep.pulses.retain(pulse => pulse.sensor != sensor)
    :stray(sensor, place, level) => {
      time = nearest(sweep.until) - 1000 - Int(place) * 3900
      sweep.pulses.push(Pulse { sensor, time, level })
      sweep.pulses.sort_by(pulse => pulse.time)
    }
    :shift(sensor, ticks) => sweep.pulses[Int(sensor)].time += ticks
    :outage(more) => {
      for _ in 0..more % 8 {
        sweep.pulses.clear()
        @play(sweep)
        sweep = @mirror.next_sweep()
      }
    }
  }

  @play(sweep)
}

// These run many sweeps.

pub fn Rig.turn(edit self, turns: Int) {
  for _ in 0..turns * @mirror.faces.size { @step() }
}

// The mirror spins on, and the host makes no calls.
pub fn Rig.pause(edit self, sweeps: Int) {
  for _ in 0..sweeps { _ = @mirror.next_sweep() }
}

// Runs until this many rows have been exposed, or the plate has its verdict.
pub fn Rig.run(edit self, rows: Int = 1_000_000) {
  for _ in 0..@rows.size + 2000 {
    if @traces.size == rows or not @is_busy() { return }
    @step()
  }
}

// Runs until row 0 is exposed, and returns how many sweeps that took. It gives up after 100 turns.
pub fn Rig.sweeps_to_start(edit self) -> Int {
  var sweeps = 0
  while @traces.is_empty() and sweeps < 100 * @mirror.faces.size {
    @step()
    sweeps += 1
  }

  sweeps
}

// Writes the rest of the plate, while each face's level changes by this much in a turn.
pub fn Rig.run_drifting(edit self, per_turn: [F64]) {
  while @is_busy() {
    for number, edit face in @mirror.faces {
      face.reflectivity += per_turn[number] / F64(per_turn.size) / full_level
    }

    @step()
  }
}

// Face 2 loses one level in each turn, until the plate has its verdict. Returns its last level.
pub fn Rig.fade_face_from(edit self, first: Int) -> Int {
  var level = first
  @set_level(2, level)
  @run(rows: 1)
  while @is_busy() {
    if @traces.size % 6 == 1 { level -= 1 }
    @set_level(2, level)
    @step()
  }

  level
}

// The rest check the plate.

// `most_error` is in dots, and `most_ripple` is a fraction of a dot's energy.
pub fn Rig.expect_good(self, most_error: F64 = 0.35, most_ripple: F64 = 0.002) {
  expect @driver.status() == :good and @traces.size == @rows.size
  @expect_order()
  @expect_true_rows(most_error)
  for trace in @traces {
    expect (trace.energy / @traces[0].energy - 1.0).abs() < most_ripple
  }
}

// The plate is good, and every line's energy is within this fraction of the reference level's.
pub fn Rig.expect_held(self, most_error: F64) {
  expect @driver.status() == :good and @traces.size == @rows.size
  @expect_order()
  @expect_smooth()
  for trace in @traces { expect (trace.energy / 0.85 - 1.0).abs() < most_error }
}

pub fn Rig.expect_loss(self, loss: Loss) {
  expect @driver.status() is :spoiled(spoiled) and spoiled.cause == :lock_lost(loss)
}

pub fn Rig.expect_blank(self) { expect @traces.is_empty() and @driver.status() == :waiting }

// For thirty turns the plate has no line. Within twelve `lock()` says why, and goes on saying it.
pub fn Rig.expect_kept_waiting(edit self, why: Lock) {
  @turn(12)
  for _ in 0..18 * 6 {
    expect @driver.lock() == why
    @step()
  }

  @expect_blank()
}

// This much holds of a spoiled plate too.
pub fn Rig.expect_order(self) {
  faces = @mirror.config.faces
  for row, trace in @traces {
    first = @traces[0]
    expect trace.line.row == row and trace.sweep == first.sweep + row
    expect (trace.line.face - first.line.face - trace.face + first.face) % faces == 0
    expect trace.line.power <= @mirror.config.max_power
  }
}

fn Rig.expect_true_rows(self, most_error: F64) {
  for row, trace in @traces {
    expect dots_of(trace) == @wanted_dots(row)
    for mark in trace.marks {
      expect (mark.from - mark.from.round()).abs() < most_error
      expect (mark.to - mark.to.round()).abs() < most_error
    }
  }
}

// From one of a face's lines to its next, its power moved by at most a thousandth, rounded up.
pub fn Rig.expect_smooth(self) {
  faces = @mirror.faces.size
  for row in faces..@traces.size {
    (before, after) = (Int(@traces[row - faces].line.power), Int(@traces[row].line.power))
    expect (after - before).abs() <= min(before, after).ceil_div(1000)
  }
}

// There were lines, and each had the power that's given for the face that really carried it.
pub fn Rig.expect_powers(self, powers: [Int], most_error: Int = 0) {
  expect not @traces.is_empty()
  for trace in @traces {
    expect (powers[trace.face] - trace.line.power).abs() <= most_error
  }
}

// `correction` reports these powers, for the faces that really carried the lines.
pub fn Rig.expect_corrections(self, powers: [Int]) {
  for trace in @traces {
    expect @driver.correction(trace.line.face)?.power == u16(powers[trace.face])
  }
}

pub fn Rig.wanted_dots(self, row: Int) -> List<Int> {
  dots = List.filled_by(@mirror.config.width, dot => dot)
  dots.filter(dot => ((@rows[row][dot / 8] >> (7 - dot % 8)) & 1) == 1)
}

// The dots that a trace exposed, taking each end of a mark to the nearest boundary between dots.
pub fn dots_of(trace: Trace) -> List<Int> {
  var dots = List<Int>()
  for mark in trace.marks {
    for dot in nearest(mark.from)..nearest(mark.to) { dots.push(dot) }
  }

  dots
}

pub fn nearest(x: F64) -> Int { x.round().to_int() else panic("a mark is nowhere") }
