// Makes any calls, in any order, on machines at the edges of what `Config` allows. None may panic,
// and what the host was given is checked against a plain record of what it loaded.

import random
import ../plate { Config, Driver, Line, Pulse, Sensor, Stroke }

type Pick = Int where 0 <= it <= 3

data Shape {
  faces: Pick,
  tolerance: Pick,
  sweep: Pick,
  dots: Pick,
  width: Pick,
  power: Pick,
  has_reference: Bool = false,
}

// Each setting is at its least, at its most, or somewhere between.
fn machine_of(shape: Shape) -> Config {
  faces = [1, 2, 3, 7][shape.faces]
  period = [400, 5000, 1_000_000, (1 << 30) / faces][shape.tolerance]
  timing_tolerance = [2, 5, 24, period / 64][shape.tolerance]
  least = 8 * timing_tolerance
  sweep_ticks = [2 * least, period / 2, period * 7 / 10, period - least][shape.sweep]
  span = max([3, 200, sweep_ticks / 7, sweep_ticks / 2][shape.dots].clamp(0, sweep_ticks / 2), 3)
  margin = (4 * timing_tolerance * span).ceil_div(sweep_ticks)
  (power, max_power) = [(0, 0), (1, 1), (30_000, 40_000), (65_535, 65_535)][shape.power]
  Config {
    faces,
    turn_ticks: faces * period,
    turn_tolerance: faces * period / 32,
    sweep_ticks,
    timing_tolerance,
    level_tolerance: u16([0, 1, 200, 65_535][shape.power]),
    min_level: u16([65_535, 65_535, 65_500, 0][shape.power]),
    max_level: 65_535,
    span,
    margin,
    width: min([1, 63, 64, 129][shape.width], span - 2 * margin),
    // With a reference level, a new table may only use 99% of the power.
    power: u16(if shape.has_reference { min(power, max_power * 99 / 100) } else { power }),
    max_power: u16(max_power),
    reference_level: if shape.has_reference { 65_535 } else { none },
  }
}

// A line that the host was given, and the strokes that it fetched for it.
data Given { line: Line, strokes: List<Stroke> = [] }

type Host {
  machine: Config,
  driver: Driver,
  rng: random.Rng,
  // When the mirror's first pulse came, and how many it has given or missed since.
  origin: Int,
  pulses: Int = 0,
  // What was chosen for the plate that was last begun.
  exposure: Int = 100,
  rows: List<List<u8>> = [],
  given: List<Given> = [],
}

fn Host.next_pulse(self) -> Pulse {
  time = @origin
    + @pulses / 2 * (@machine.turn_ticks / @machine.faces)
    + @pulses % 2 * @machine.sweep_ticks
  Pulse { sensor: Sensor.all[@pulses % 2], time: min(time, 1 << 62), level: 65_535 }
}

fn Host.receive(edit self, line: Line?) {
  begun = line else return
  @given.push(Given { line: begun })
  power = @driver.correction(begun.face)?.power else panic("a line only comes from a table")
  expect begun.power <= @machine.max_power
  expect (100 * Int(begun.power) - @exposure * power).abs()
    <= if @exposure == 100 { 0 } else { 200 }
}

fn Host.begin_plate(edit self, height: Int, exposure: Int) {
  @driver.begin_plate(height, exposure) catch _ { return }
  @exposure = exposure
}

fn Host.fetch(edit self, now: Int, room: Size) -> Size {
  var out = List.filled(room, Stroke {})
  count = @driver.next_strokes(now, edit out)
  if count > 0 {
    edit given = @given[@given.size - 1]
    given.strokes.extend(out[..count])

    // The row is over by the earliest time when its end pulse would be accepted.
    deadline = @driver.deadline() else panic("strokes only come while it's locked")
    expect given.line.start + out[count - 1].off < deadline - 2 * @machine.timing_tolerance
  }

  count
}

fn Host.load(edit self) {
  row = @rng.bytes(@machine.row_bytes())
  @driver.load_row(row) catch _ { return }
  @rows.push(row)
}

// Does all that a host should, up to and including the next pulse.
fn Host.behave(edit self) {
  while @driver.wanted_row() is not none { @load() }
  pulse = @next_pulse()
  @pulses += 1
  @receive(@driver.on_pulse(pulse))
  while @fetch(pulse.time, 5) > 0 {}
}

fn Host.end_plate(edit self) {
  if @driver.status() is :good { @expect_true_plate() }
  @driver.end_plate() catch _ {}
  @rows.clear()
  @given.clear()
}

// A pulse that's believed can change a line's length, so strokes are only counted and ordered here.
fn Host.expect_true_plate(self) {
  expect @given.size == @rows.size
  for row, Given { line, strokes } in @given {
    expect line.row == row and line.face == (@given[0].line.face + row) % @machine.faces
    dots = List.filled_by(@machine.width, dot => (@rows[row][dot / 8] >> (7 - dot % 8)) & 1)
    expect strokes.size == dots.chunks_by(dot => dot).count(run => run[0] == 1)
    expect strokes.flat_map(stroke => [stroke.on, stroke.off]).is_sorted()
  }
}

type Call =
  | behave(u8)
  | begin_plate(Pick, exposure: Percent)
  | end_plate
  | load_row
  | miss
  | shifted_pulse(Shift)
  | dim_pulse(u16)
  | any_pulse(Pulse)
  | timer(Shift)
  | any_timer(u64)
  | fetch(Shift, room: Pick)

// It goes a little beyond what's accepted.
type Percent = Int where 45 <= it <= 155

// In quarters of the timing tolerance.
type Shift = Int where -8 <= it <= 8

fn Host.call(edit self, call: Call) {
  next = @next_pulse()
  match call {
    :behave(count) => for _ in 0..count % 16 { @behave() }
    :begin_plate(height, exposure) => @begin_plate([1, 2, 5, Int.max_value()][height], exposure)
    :end_plate => @end_plate()
    :load_row => @load()
    :miss => @pulses += 1
    :shifted_pulse(shift) => {
      @pulses += 1
      @receive(@driver.on_pulse(Pulse { ..next, time: @shifted(next.time, shift) }))
    }
    :dim_pulse(by) => {
      @pulses += 1
      @receive(@driver.on_pulse(Pulse { ..next, level: next.level - by }))
    }
    :any_pulse(pulse) => @receive(@driver.on_pulse(pulse))
    :timer(shift) => @receive(@driver.on_timer(@shifted(next.time, shift)))
    :any_timer(now) => @receive(@driver.on_timer(Int(min(now, 1 << 62))))
    :fetch(shift, room) => _ = @fetch(@shifted(next.time, shift), room + 1)
  }

  _ = (@driver.lock(), @driver.correction(@pulses % 9 - 1))
}

fn Host.shifted(self, time: Int, shift: Shift) -> Int {
  (time + shift * @machine.timing_tolerance / 4).clamp(0, 1 << 62)
}

// A host whose driver is locked. With `is_near_end`, its counter runs out a few turns later.
fn Host.new(shape: Shape, is_near_end: Bool) -> Host {
  machine = machine_of(shape)
  origin = if is_near_end { (1 << 62) - 20 * machine.turn_ticks } else { 0 }
  var host = Host { machine, driver: Driver(machine), rng: random.new(1), origin }
  for _ in 0..22 * machine.faces + 14 { host.behave() }
  expect host.driver.lock() == :locked
  host
}

test "no calls can crash the driver, or get a false plate called good" (
  shape: Shape,
  is_near_end: Bool,
  exposure: Percent?,
  calls: [Call],
) {
  var host = Host(shape, is_near_end)
  host.begin_plate(3, exposure else 100)
  for call in calls { host.call(call) }
  for _ in 0..8 { host.behave() }
  host.end_plate()
}

test "every one of these machines writes a good plate" {
  (faces, tolerance, sweep, dots) = (each(0..4), each(0..4), each(0..4), each(0..4))
  has_reference = each(false, true)
  shape = Shape { faces, tolerance, sweep, dots, width: faces, power: sweep, has_reference }
  var host = Host(shape, false)
  host.driver.begin_plate(3)
  for _ in 0..8 { host.behave() }
  expect host.driver.status() == :good
  host.end_plate()
}
