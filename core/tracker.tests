import ./helpers { pulses_of, small, unequal }
import ../simulator { Mirror }

// A tracker that has just seen the start of face 0, and the pulses that follow, from its end on.
type Bench { table: FaceTable, tracker: Tracker, pulses: List<Pulse> }

fn Bench.new() -> Bench {
  var mirror = Mirror(small, unequal), table = FaceTable(small)
  pulses = pulses_of(edit mirror, 90)
  table.measure(small, pulses[..121])
  tracker = Tracker(small, table, 0, pulses[120].time, 6_000_000)
  Bench { table, tracker, pulses: pulses[121..] }
}

// Gives the tracker one of the pulses, later and brighter than it should be.
fn Bench.send(edit self, at: Int, late: Int = 0, brighter: Int = 0) -> Step {
  pulse = @pulses[at]
  changed = Pulse { ..pulse, time: pulse.time + late, level: u16(brighter + pulse.level) }
  @tracker.on_pulse(small, @table, changed)
}

fn Bench.miss(edit self) -> Step { @tracker.on_deadline(small, @table) }

test "the table is confirmed by a whole turn" {
  var bench = Bench()
  for at in 0..12 {
    expect not bench.tracker.is_confirmed() and bench.send(at) == :seen
  }

  expect bench.tracker.is_confirmed() and bench.tracker.number == 0
}

test "a pulse that only just fits starts the confirmation again" {
  var bench = Bench()
  (late, brighter) = each((13, 0), (0, 101))
  for at in 0..11 { _ = bench.send(at) }
  expect bench.send(11, late, brighter) == :seen
  for at in 12..23 {
    expect bench.send(at) == :seen and not bench.tracker.is_confirmed()
  }

  for at in 23..36 { _ = bench.send(at) }
  expect bench.tracker.is_confirmed()
}

test "a missed pulse is bridged at the time when it would have come" {
  var bench = Bench()
  missed = each(0..12)
  for at in 0..30 {
    expect if at == missed { bench.miss() == :bridged } else { bench.send(at) == :seen }
    expect bench.tracker.number == (at + 1) % 12 and bench.tracker.time == bench.pulses[at].time
  }
}

test "two missed pulses in a row lose the mirror" {
  var bench = Bench()
  for at in 0..each(0, 1) { _ = bench.send(at) }
  expect bench.miss() == :bridged and bench.miss() == :lost(:pulses_missed)
}

test "a pulse may be off by the tolerance, and no more" {
  var bench = Bench()
  expect bench.tracker.deadline(small) == bench.pulses[0].time + 25
  (late, brighter, step) = each(
    (24, 200, Step.seen),
    (-24, -200, Step.seen),
    (-25, 0, Step.ignored),
    (0, 201, Step.lost(:level_changed)),
    (0, -201, Step.lost(:level_changed)),
  )

  expect bench.send(0, late, brighter) == step
}

test "a stray pulse beside the real one is ignored" {
  var bench = Bench()
  expect bench.send(0, late: -500) == :ignored and bench.send(0) == :seen
  expect bench.send(0, late: 500) == :ignored and bench.send(1) == :seen and bench.send(2) == :seen
}

test "the other sensor can't stand in for the one that's due" {
  var bench = Bench()
  expect bench.send(1, late: bench.pulses[0].time - bench.pulses[1].time) == :ignored
}

test "a pulse that's early or late isn't mistaken for a missed one" {
  var early = Bench(), late = Bench()
  expect early.send(0, late: -60) == :ignored and early.miss() == :lost(:pulse_moved)
  expect late.miss() == :bridged and late.send(0, late: 60) == :lost(:pulse_moved)
}

test "a mirror that slows gently is followed until it leaves its range" {
  var bench = Bench(), mirror = Mirror(small, unequal)
  _ = pulses_of(edit mirror, 60)
  _ = bench.tracker.on_pulse(small, bench.table, mirror.next_sweep().pulses[1])
  var step = Step.seen
  while step == :seen and mirror.speed > 0.99 {
    mirror.speed -= 5e-6
    mirror.target_speed = mirror.speed
    for pulse in mirror.next_sweep().pulses {
      if step == :seen { step = bench.tracker.on_pulse(small, bench.table, pulse) }
    }
  }

  expect step == :lost(:off_speed) and 0.99898 < mirror.speed < 0.99901
}

test "a pulse that's out of range and shows a wrong speed is lost for the speed" {
  var bench = Bench()

  // The mirror is as slow as it may be, so a pulse that's a little late makes it too slow.
  bench.tracker = Tracker(small, bench.table, 0, bench.tracker.time, 6_006_000)
  pulse = Pulse { ..bench.pulses[0], time: bench.tracker.due + 10 }
  config = Config { ..small, max_level: pulse.level - 1 }
  expect bench.tracker.on_pulse(config, bench.table, pulse) == :lost(:off_speed)
}
