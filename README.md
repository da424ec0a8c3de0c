# plate
A driver for a laser plate writer whose spinning mirror has slightly unequal faces. It times a sensor
at each end of the sweep, learns each face's length and brightness, and corrects the dot clock and the
laser's power for every line, so that tints show no stripes. Given a `reference_level`, it also holds the
exposure as the laser and the faces drift. Each plate can have its own exposure.

It touches no hardware, and allocates nothing after `Driver.new`. A simulated mirror comes with it.

    stet run demo/main.stet    # saves tint.bmp and drift.bmp

In tint.bmp, the energy of a dot varies by 7.11% from line to line without the driver and by 0.05%
with it. Edges that were up to 3.82 dots out of place come within 0.21. In drift.bmp, the light fades
during the plate, and the energy varies by 8.31% without `reference_level` and by 0.27% with it.

## Using it
Add the package with `stet add PATH/TO/THIS/FOLDER press/plate`. This writes a plate on the simulator:

```stet
import press/plate { Config, Driver, Line, Stroke }
import press/plate/simulator { Mirror }

// Times are in ticks of your counter, which is 1 GHz here.
const machine = Config {
  faces: 6,
  turn_ticks: 6_000_000,  // 10,000 rpm
  turn_tolerance: 6000,
  sweep_ticks: 700_000,   // from sensor to sensor, roughly
  timing_tolerance: 12,   // about eight times the sensors' noise
  level_tolerance: 200,
  min_level: 15_000,      // the range of proper levels
  max_level: 19_000,      // below the level at which the sensors saturate
  span: 35_000,           // dots from sensor to sensor
  margin: 700,            // dots from the start sensor to the image
  width: 33_600,
  power: 30_000,
  max_power: 40_000,
  reference_level: 17_000,  // the level at which `power` exposes correctly
}

fn expose(edit driver: Driver, line: Line, now: Int) {
  var queue = [Stroke {}; 256], strokes = 0
  loop {
    count = driver.next_strokes(now, edit queue)
    if count == 0 { break }
    strokes += count  // A real host gives the laser queue[..count], timed from line.start.
  }

  Console.print("row {line.row}: face {line.face}, power {line.power}, {strokes} strokes")
}

fn main() {
  var driver = Driver(machine), mirror = Mirror.realistic(machine, seed: 1)
  tint = List.filled(machine.row_bytes(), u8(0xf0))
  driver.begin_plate(height: 8)
  while driver.status() is :waiting | :writing {
    while driver.wanted_row() is not none { driver.load_row(tint) }
    for pulse in mirror.next_sweep().pulses {
      // A real host sets a timer for the deadline, after each pulse and each timer.
      while driver.deadline() is some(now) and now <= pulse.time {
        if driver.on_timer(now) is some(line) { expose(edit driver, line, now) }
      }

      if driver.on_pulse(pulse) is some(line) { expose(edit driver, line, pulse.time) }
    }
  }

  driver.end_plate()  // This fails, with the row and the cause, unless the plate is good.
}
```

| Call | What it does |
|-|-|
| `on_pulse(pulse)` | Takes a sensor's time and level. Returns a `Line` if a row begins. |
| `deadline()`, `on_timer(now)` | Notice a missed pulse, and begin its row from the table, except row 0. |
| `next_strokes(now, edit out)` | Gives the row's on and off times. Call it until it returns 0. `out` can't be empty. |
| `begin_plate(height, exposure)`, `end_plate()` | Begin a plate, and hear whether it's good. `exposure` may be left out. |
| `wanted_row()`, `load_row(row)` | Fill the two buffers. You have at least one sweep for each row. |
| `status()`, `lock()`, `correction(face)` | Report on the plate, the mirror, and a face's sweep and present power at 100 percent. |

Give it pulses and timers in order of time, one call at a time. Start the plate moving with row 0.
core/config.stet explains each setting.

Set `min_level` and `max_level` to the range of proper levels, which includes both. **Put `max_level`
below the level at which your sensors saturate.** Left out, they are 0 and 65,534. While any face's
pulses are outside the range, the driver doesn't lock, and a plate waits unspoiled until the light is
right. With the mirror at a steady, proper speed, `lock()` says `:light_too_high` or else
`:light_too_low` within twelve turns.

**A plate waits for some room inside the limits,** since noise would soon spoil one that started right at
a limit. Once it has started, it may use all of that room. It only starts when, in the mirror's last turn:
- **The speed was off by at most three quarters of `turn_tolerance`.** Until then `lock()` says
  `:seeking_speed`. The quarter that's left has to cover the motor's wander, from slowest to fastest, and
  the driver's estimate, which has `faces` times the sensors' noise. So `turn_tolerance` should be at
  least four times their sum.
- **Every level was at least half of `level_tolerance` inside the range,** or a quarter of the range if
  that's less. Until then `lock()` says `:light_too_high` or else `:light_too_low`. A limit of 0 or 65,535
  needs no room, since no level can pass it.

A plate only starts on a table that's at most twenty turns old. Otherwise it waits unspoiled, though
`lock()` may say `:locked`, until the table has been measured again. That takes at most eleven turns,
unless a missed or stray pulse, or a lost lock, starts the measuring again.

Between plates, after `end_plate`, do one of these:
- Keep passing on the pulses and timers. The lock is kept, and the table is measured again every ten
  clean turns. Once it has been, the next plate starts as soon as its first row is loaded.
- Stop calling, for as long as you like. `lock()` and `deadline()` are then out of date until the
  next pulse, and the next plate waits for the lock again. Throw away any pulses that queued up
  meanwhile, since the driver would take them for the present.

Either way, pass on every pulse and timer from the time that you load row 0. Whatever a driver has been
through, it starts a plate at most thirty turns later than a new one would on the same mirror.

A plate is spoiled by a row or stroke that's late, two missed pulses in a row, the same pulse missed
for two turns running (as when a sensor dies), a speed or a level that's out of range, a pulse whose
time or level is beyond its tolerance, or a face that runs out of power. These faults go unnoticed:
- **Any that's smaller than the tolerances,** so they set how good a good plate is.
- **A change of any size at a pulse that's missed,** if it's gone or the plate is finished by the next
  turn. That pulse's time comes from the table, so one line may be wrong.
- **Without `reference_level`, light that all the faces lose between plates, within the range.** The
  driver then only evens out the faces, so the range sets how much energy a good plate may lack.
- **With `reference_level`, dirt on a sensor.** It looks like lost light, so the power rises and **the
  plate is overexposed**: by about 1% if one sensor reads 2% low. Keep both sensors clean.
- **A sensor that saturates at or below `max_level`.** Faces that give the same level get the same
  power, however they differ.
- **A face that's tilted up or down, or flawed between the sensors.** Neither is corrected.

## Even tints
A dot seldom lasts a whole number of ticks, so some get a spare one. The driver shares those out among
a row's lit dots and its dark dots separately. So whatever the row and the face, the laser is on for the
right time in any stretch of the line, to within a tick.

**Lines with the same row cover the same share of each inch, to within half a percentage point, if an inch
lasts at least 400 ticks.** At 2,400 dots to the inch, it does on every machine that's accepted. Noise or
a change that moves one line against another adds at most that distance to the difference. So to be sure
of half a point for any row, allow 200 more ticks for each tick that lines may move. An inch lasts 48,000
on the machine above.

## Choosing a plate's exposure
`exposure` is a whole number of percent from 50 to 150, and is 100 if it's left out. Any other number is
refused as `:exposure_out_of_range`. Each line of that plate gets that percent of the power that
`correction` gives for its face, to within 2, with `reference_level` or without. The dots and their
timing don't change, and nor does the next plate. So one driver can write a series of test plates:

```stet
for exposure in [80, 90, 100, 110] {
  driver.begin_plate(height: 8, exposure: exposure)
  // Load the rows and pass on the pulses and timers, as above.
  driver.end_plate()
}
```

**A high exposure needs the power for it.** On the machine above, a face at 17,000 has enough for 133,
and one at 15,000 for 117. A line is never given more than `max_power`, or less than its exposure. So
while any face would need more, the plate waits unspoiled and `lock()` says `:face_too_dim`. End it,
which reports it as `:stopped`, and begin it again at a lower exposure. With `reference_level`, a face
that comes to need more during the plate spoils it, as `:out_of_power`. Leave about 1% in hand, or noise
alone may do that.

## Holding the exposure
With `reference_level`, a face gets `power`, times `reference_level` over its own level, times the
average sweep over its own. Its level is the mean of its two sensors' levels. Changes of speed aren't
made up. Left out, the faces are only evened out, and their powers are fixed for the whole plate.

**Choosing it.** Clean the sensors, leave `reference_level` out, and find the `power` that exposes a
plate correctly. Set `reference_level` to the mean level of all the pulses, from both sensors, while that
plate was written. It has to be above 0, and within `min_level` to `max_level`.

**How fast a drift is followed.** While the driver is locked, during a plate or not, each accepted pulse
moves its own face's level an eighth of the way to its own, which smooths the noise. So a steady drift
is followed about eight turns behind: 2 levels a turn, at 17,000, leaves an error of 0.1%. A face's power
moves by at most a thousandth in a turn, rounded up. So the fastest drift that's followed is just under
0.1% a turn, which is about 16 levels on the machine above, or an eighth of what the noise leaves of
`level_tolerance`, if that's less. That tolerance is measured from the followed level, so a jump or a
faster drift still spoils the plate, as `:level_changed`.

**Leave power in hand.** If a face comes to need more than `max_power`, the lock is lost as
`:out_of_power`, which spoils a plate that's being written. A newly measured table is only used if every
face needs at most 99% of `max_power`, and otherwise `lock()` says `:face_too_dim`. To make up any drift
within the range, allow a little over 1% more than `power` times `reference_level` over `min_level`.
For an exposure above 100, allow that percent of it.

## Speed
test/full_plate.stet writes plates of 33,600 by 48,000 dots. On one x86-64 core, a row took about 8
microseconds for a 150-line tint, and 55 at worst, with every other dot on. A sweep takes 1,000.
Neither following the light nor choosing an exposure makes a difference that can be measured.

## What's proved
These hold for every machine that `Driver.new` accepts, and for any calls in any order. They're about
what the driver takes and returns. That the laser and the plate do as they're told is up to the host.
None of them says that a plate ever starts, or ever gets its verdict. If your counter wraps or is set
back during a plate, that plate can stay `:writing` with no lines, while `lock()` says `:locked`.

**A good plate is your bitmap** (core/history.stet and core/bitmap.stet say this exactly).
- It had one line for each row that you loaded, in order, and as many rows as its height.
- Each line's strokes are in order, apart and inside the image. By that line's dot clock, they light
  every tick of each dot that's on in its row, and no tick of any other.
- The dot clock fills a sweep exactly, whatever the row. Each dot starts within a tick of its ideal
  time, lasts at least a tick, and is within a tick of any other's length.
- In any run of a row's dots, the lit ones together last their share of that line's sweep, to within a
  tick. That lines then cover the same share of each inch of the plate is only tested.

**Corrections stay with their faces.**
- A line's face, power and dot clock all come from one entry of the table. The line starts at its start
  pulse, or if that was missed, when it was due.
- On a plate that isn't spoiled, no sweep that the driver counts is skipped, each line is on the face
  after the last one's, and the table's timing doesn't change from the first line to the last. Without
  `reference_level`, nor do its levels or powers.
- The driver's place in the turn moves on by one for each pulse that's accepted or missed, and not at
  all for a stray one.
- A pulse is only accepted from the sensor that's due, within the tolerances and the range of levels.
  One from that sensor that's on time is never ignored: it's accepted, or the lock is lost.
- The lock is also lost if two pulses in a row are missed, or the same one for two turns running. Any
  loss of the lock spoils a plate that's being written.
- The proof stops at the driver's own count of the faces. That it matches the real mirror's is only
  tested.

**Exposure waits for the lock.**
- A line or a stroke is only returned while `lock()` says `:locked`, and a plate only starts at a
  pulse that's accepted.
- Then the table has been measured, and the driver's estimate of a turn is within `turn_tolerance`.
  Since it last found the faces, at least a turn's worth of pulses, and at least 12, have come within
  half the timing tolerance.
- The table is only measured from an unbroken run of pulses: the sensors alternated, every interval was
  within an eighth of its usual length, every turn was at the proper speed, and every level was within
  your range.
- Row 0 starts at most 20 times `turn_ticks` after the last pulse that the table was measured from.
- Row 0 only starts if the last turn, as the driver remembers it, had the room in speed and light that's
  given above, to within a tick or a level.
- That the estimate follows the real speed, that the table's numbers are right, and that the last turn is
  remembered truly, are only tested.

**The power follows the light, with `reference_level`.**
- A face's power at 100 percent is always what the rule above gives for its followed levels and the
  measured sweeps, to the nearest whole number, or 1 in place of 0. A new table's powers are at most 99%
  of `max_power`.
- Every pulse that's accepted while the driver is locked is followed, unless its face runs out of power.
  Then the lock is lost, and the table is thrown away. That a high exposure only causes this while its
  plate is being written, and not while it waits, is only tested.
- On a good plate, every accepted pulse was within `level_tolerance` of its followed level, both before
  and after it moved that level.
- On any plate, at any exposure, a line's power is within a thousandth, rounded up, of that face's line a
  turn before.
- Unless the table is measured again, only an accepted pulse moves a level or a power, and only its own
  level and its own face's power.
- That the followed level keeps up with the real light, and smooths its noise, is only tested.

**Each plate has the exposure that you chose.**
- `begin_plate` takes any exposure from 50 to 150, if the last plate has been ended. Otherwise it's
  refused, and changes nothing. No other call changes a plate's exposure.
- Every line's power is within 2 of that percent of what `correction` then gives for its face, and at 100
  it's the same. That holds on any plate, whether the line's start pulse was seen or missed.
- A plate is only written while every face has enough power for its exposure.
- That a plate starts once they all have, and what `lock()` says until then, are only tested. So is that
  the exposure is 100 if it's left out.

**You hear the verdict.**
- A good or spoiled plate stays so until `end_plate`, which succeeds only for a good one. No other
  plate can begin before that.
- A plate only becomes good at a pulse that's accepted, and never at a timer.
- No pulse or timer spoils a plate before its first line, however long it waits for light, power or a
  table. But one that starts with only just enough power can be spoiled by noise after that.

**The laser is safe.** A line's power is never above `max_power`. No stroke is returned after its time,
going by the `now` that you give, and each one goes off again before its line's end pulse is due.

**No call panics,** given proper arguments (see below). The calls that begin and end a plate, load rows,
take pulses and timers, and fetch strokes also always return, and never allocate. The simulator's
indexes and ranges are proved safe too, for a mirror with at least one face. The demo isn't covered.

## What's checked at run time
The caller's arguments: an empty `out`, or a number outside its type's range, such as a negative time
or a height of 0, panics unless your own code is proved to rule it out. `Driver.new` can also run out
of memory.

## What's only tested
- That plates get written at all. A driver that never locked would meet most of the claims above. So
  the tests check that the lock is gained, kept and lost when it should be, also after a pause.
- That `lock()` says which way the light is wrong, that a plate starts once the light is right, and how
  long it waits for a table, also while the motor wanders.
- That a plate which waits for slowly rising or falling light or speed is good, and that a used driver
  starts within thirty turns of a new one.
- That recognition finds the right face, and that measuring gives each face the right length and level,
  and without `reference_level`, the right power.
- That with `reference_level`, a line's energy stays within 0.2% through a slow fade with noise, and within
  0.3% at 2 levels a turn, and that light lost between plates is made up.
- That on the simulated plate, rows land on consecutive sweeps, in place and with even energy, and the
  corrections stay on the real faces. That includes all 1,024 ways to miss pulses in five sweeps, and
  generated mixes of outages, stray pulses, late rows, changes of light and pauses.
- That a pulse counts as missed just after its tolerance, and that strokes are over by the earliest
  time when the end pulse would be accepted.
- The row and the cause that a spoiled plate reports, and that you have a whole sweep to load a row.

It hasn't been tried on a real machine.
