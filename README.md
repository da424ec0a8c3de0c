# plate
This package drives a laser plate writer, in which a spinning mirror sweeps the laser across a printing
plate. The mirror's faces are slightly unequal, which would leave stripes in a printed tint. The driver
measures each face, and corrects the timing and the laser's power for every line, so that there are none.
It can also hold the exposure steady as the laser fades, and give each plate an exposure of its own.

The driver touches no hardware, and allocates nothing after `Driver.new`. Your program, the *host*, tells
it what the sensors saw, and gives the laser what it returns. A simulated mirror comes with it, and so does
a demo:

    stet run demo/main.stet    # saves tint.bmp and drift.bmp

In tint.bmp, the energy of a dot varies by 7.11% from line to line without the driver and by 0.05%
with it. Edges that were up to 3.82 dots out of place come within 0.21. In drift.bmp, the light fades
during the plate, and the energy varies by 8.31% without `reference_level` and by 0.27% with it.

## How it works
Each face of the mirror carries the beam across the plate once in every *turn*, and that pass is a *sweep*.
There's a sensor at each end of the sweep. When the beam crosses one, it gives a *pulse*, which has a time
and a brightness, called its *level*. Times are counted in *ticks* of the host's counter.

From ten turns of pulses, the driver measures a *table* of each face's sweep and levels. It's *locked* once
the speed is steady and it knows which face is which. If a pulse is then missed, the table says when it
would have come.

Each *row* of your bitmap is written in one sweep, as a *line*. The driver gives you the line's power and
its *strokes*. A stroke is a pair of times, at which the laser goes on and off again.

A plate *waits* until the driver is ready for it, and then takes a row on every sweep, without a pause. In
the end it's either *good* or *spoiled*, and the driver tells you which.

## Writing a plate
Add the package with `stet add PATH/TO/THIS/FOLDER press/plate`. This program writes a plate of eight rows
on the simulator:

```stet
import press/plate { Config, Driver, Line, Stroke }
import press/plate/simulator { Mirror }

// Times are in ticks of your counter, which is 1 GHz here.
const machine = Config {
  faces: 6,
  turn_ticks: 6_000_000,  // 10,000 rpm
  turn_tolerance: 6000,
  sweep_ticks: 700_000,   // from sensor to sensor, roughly
  timing_tolerance: 12,   // about eight times the sensors' peak noise
  level_tolerance: 200,
  min_level: 15_000,      // the range of proper levels
  max_level: 19_000,      // below the level at which the sensors saturate
  span: 35_000,           // dots from sensor to sensor
  margin: 700,            // dots from the start sensor to the image
  width: 33_600,
  power: 30_000,
  max_power: 40_000,
  reference_level: 17_000,  // the level at which `power` exposes correctly
}

fn expose(edit driver: Driver, line: Line, now: Int) {
  var queue = [Stroke {}; 256], strokes = 0
  loop {
    count = driver.next_strokes(now, edit queue)
    if count == 0 { break }
    strokes += count  // A real host gives the laser queue[..count], timed from line.start.
  }

  Console.print("row {line.row}: face {line.face}, power {line.power}, {strokes} strokes")
}

fn main() {
  var driver = Driver(machine), mirror = Mirror.realistic(machine, seed: 1), sweeps = 0
  tint = List.filled(machine.row_bytes(), u8(0xf0))
  driver.begin_plate(height: 8)
  while driver.status() is :waiting | :writing {
    // A plate can wait without end. A real host goes by its own clock, since the pulses may stop.
    sweeps += 1
    if driver.status() is :waiting and sweeps > 10_000 {
      Console.print("gave up waiting, while lock() said {driver.lock()}")
      break
    }

    while driver.wanted_row() is not none { driver.load_row(tint) }
    for pulse in mirror.next_sweep().pulses {
      // A real host sets a timer for the deadline, after each pulse and each timer.
      while driver.deadline() is some(now) and now <= pulse.time {
        if driver.on_timer(now) is some(line) { expose(edit driver, line, now) }
      }

      if driver.on_pulse(pulse) is some(line) { expose(edit driver, line, pulse.time) }
    }
  }

  driver.end_plate()  // This fails, with the row and the cause, unless the plate is good.
  Console.print("the plate is good")
}
```

It prints:

```text
row 0: face 0, power 28400, 4200 strokes
row 1: face 1, power 28673, 4200 strokes
row 2: face 2, power 31502, 4200 strokes
row 3: face 3, power 31237, 4200 strokes
row 4: face 4, power 31215, 4200 strokes
row 5: face 5, power 31020, 4200 strokes
row 6: face 0, power 28397, 4200 strokes
row 7: face 1, power 28676, 4200 strokes
the plate is good
```

These are all of the driver's calls:

| Call | What it does |
|-|-|
| `begin_plate(height, exposure)` | It begins a plate of that many rows. You may leave `exposure` out. |
| `wanted_row()`, `load_row(row)` | They fill the driver's two row buffers. You have at least one sweep to load each row. |
| `on_pulse(pulse)` | It takes a sensor's time and level, and returns a `Line` if a row begins. |
| `deadline()`, `on_timer(now)` | They notice a missed pulse. If that was a start pulse, `on_timer` returns its row's `Line`. |
| `next_strokes(now, edit out)` | It gives the line's next strokes. Call it until it returns 0. `out` can't be empty. |
| `end_plate()` | It makes way for the next plate, and fails unless this one is good. |
| `status()`, `lock()` | They say how the plate is going, and whether the driver is locked or why not. |
| `correction(face)` | It gives a face's sweep from the table, and its present power at an exposure of 100. |

Give the driver pulses and timers in order of time, one call at a time. Pass on every one from the time
that you load row 0, and start the plate moving with that row's line.

Between plates, after `end_plate`, do one of these:
- Keep passing on the pulses and timers. The lock is kept, and the table is measured again every ten
  clean turns. Once it has been, the next plate starts as soon as its first row is loaded.
- Stop calling, for as long as you like. `lock()` and `deadline()` are then out of date until the
  next pulse, and the next plate waits for the lock again. Throw away any pulses that queued up
  meanwhile, since the driver would take them for the present.

## Describing your machine
core/config.stet explains each setting, and `Driver.new` refuses a machine that can't work. Three things
need care:
- **Make `timing_tolerance` and `level_tolerance` about eight times the sensors' noise.** Here and
  everywhere else, "the sensors' noise" means their peak noise, and not its average or RMS.
- **Make `turn_tolerance` at least four times the sum of the motor's wander and `faces` times the sensors'
  noise.** Take the wander from the slowest turn to the fastest. A plate may start with just a quarter of
  the tolerance to spare, and that has to cover both.
- **Put `max_level` below the level at which your sensors saturate.** The range of proper levels runs from
  `min_level` to `max_level`, and includes both. If they're left out, they are 0 and 65,534.

## If a plate won't start
A plate is unharmed while it waits, but **it can wait without end.** So a real host should watch `lock()`,
and give up in time. `end_plate` then reports the plate as `:stopped`. These are all of the reasons to wait:

| `lock()` says | Why the plate waits |
|-|-|
| `:seeking_speed` | The speed is wrong or unsteady, the light flickers, or pulses are missing or stray, as when a sensor is dead or a face is dark. |
| `:seeking_speed` | The speed is too near its limit. The last turn may be off by at most three quarters of `turn_tolerance`. |
| `:seeking_faces` | The faces are being measured, recognized or confirmed. A first lock takes about eleven clean turns, of which the last has to be within half the timing and level tolerances. |
| `:light_too_high`, or else `:light_too_low` | A face's pulses are outside the range of levels. At a steady, proper speed, this is said within twelve turns. |
| `:light_too_high`, or else `:light_too_low` | A level is too near a limit. In the last turn, each has to be inside the range by half of `level_tolerance`, or by a quarter of the range if that's less. A limit of 0 or 65,535 needs no room. |
| `:face_too_dim` | A face needs more than `max_power`, or with `reference_level`, more than 99% of it. A low exposure doesn't help. |
| `:face_too_dim` | A face would need more than `max_power` at this plate's exposure. End the plate, and begin it again at a lower one. |
| `:locked` | Row 0 hasn't been loaded, or the last start pulse was missed. Row 0 only begins at one that's seen. |
| `:locked` | The table is more than twenty turns old. Measuring it again takes at most eleven turns, unless a missed or stray pulse, or a lost lock, starts the measuring again. |

A plate waits for room inside the limits because noise would soon spoil one that started right at a limit.
Once it has started, it may use all of that room. Whatever a driver has been through, it starts a plate at
most thirty turns later than a new one would on the same mirror.

The driver has these limits:
- **The first lock needs a steadier speed than keeping it does.** Each sweep, and each gap between sweeps,
  has to be within twice `timing_tolerance` of the same one a turn before. So a locked driver may write plate
  after plate on a wandering motor that a new driver can't lock on, and nor can one that has lost the lock.
- **One missed pulse in every ten turns can keep the next plate waiting,** since the table is then never
  measured again. A plate that has started isn't harmed by that.
- **`lock()` can name an old cause.** It can go on saying `:face_too_dim` after the cause has become a dead
  sensor or a wrong speed. The same goes for `:light_too_low` and `:light_too_high`.
- **Light that only dips now and then may not be reported as light.** `lock()` may say `:seeking_speed`.

## What spoils a plate
Once a plate has started, any of these spoils it, and `end_plate` gives the row and the cause:
- A row is loaded late, or a stroke is fetched late.
- Two pulses in a row are missed, or the same pulse is missed for two turns running, as when a sensor dies.
- The speed or a level leaves its range.
- A pulse's time or level is beyond its tolerance.
- A face runs out of power.

With a very tight `turn_tolerance`, a face that moves during a short pause can spoil the next plate. That
plate starts on the table from before the pause, and the move is taken for a change of speed.

Some faults go unnoticed:
- **A fault may be smaller than the tolerances,** so they set how good a good plate is.
- **A missed pulse can hide a change of any size,** if that's gone or the plate is finished by the next
  turn. That pulse's time comes from the table, so one line may be wrong.
- **Without `reference_level`, all the faces may lose light between plates,** within the range. The
  driver then only evens out the faces, so the range sets how much energy a good plate may lack.
- **With `reference_level`, dirt on a sensor looks like lost light.** So the power rises and **the plate
  is overexposed**, by about 1% if one sensor reads 2% low. Keep both sensors clean.
- **A sensor may saturate at or below `max_level`.** Faces that give the same level get the same power,
  however they differ.
- **A face may be tilted up or down, or flawed between the sensors.** Neither is corrected.

## Even tints
A dot seldom lasts a whole number of ticks, so some get a spare one. The driver shares those out among
a row's lit dots and its dark dots separately. So whatever the row and the face, the laser is on for the
right time in any stretch of the line, to within a tick.

**Lines with the same row cover the same share of each inch, to within half a percentage point, if an inch
lasts at least 400 ticks.** At 2,400 dots to the inch, it does on every machine that's accepted. Noise or
a change that moves one line against another adds at most that distance to the difference. So to be sure
of half a point for any row, allow 200 more ticks for each tick that lines may move. An inch lasts 48,000
on the machine above.

## Choosing a plate's exposure
`exposure` is a whole number of percent from 50 to 150, and is 100 if it's left out. Any other number is
refused as `:exposure_out_of_range`. Each line of that plate gets that percent of the power that
`correction` gives for its face, to within 2, with `reference_level` or without. The dots and their
timing don't change, and nor does the next plate. So one driver can write a series of test plates, with
calls such as `driver.begin_plate(height: 8, exposure: 110)`.

**A high exposure needs the power for it.** On the machine above, a face at 17,000 has enough for 133,
and one at 15,000 for 117. A line is never given more than `max_power`, or less than its exposure. So
while any face would need more, the plate waits. With `reference_level`, a face that comes to need more
during the plate spoils it, as `:out_of_power`. Leave about 1% in hand, or noise alone may do that.

## Holding the exposure
With `reference_level`, a face gets `power`, times `reference_level` over its own level, times the
average sweep over its own. Its level is the mean of its two sensors' levels. Changes of speed aren't
made up. Without it, the faces are only evened out, and their powers are fixed for the whole plate.

**To choose it,** clean the sensors, leave `reference_level` out, and find the `power` that exposes a
plate correctly. Set `reference_level` to the mean level of all the pulses, from both sensors, while that
plate was written. It has to be above 0, and within `min_level` to `max_level`.

**A slow drift is followed.** While the driver is locked, during a plate or not, each accepted pulse
moves its own face's level an eighth of the way to its own, which smooths the noise. So a steady drift
is followed about eight turns behind: 2 levels a turn, at 17,000, leaves an error of 0.1%. A face's power
moves by at most a thousandth in a turn, rounded up. So the fastest drift that's followed is just under
0.1% a turn, which is about 16 levels on the machine above, or an eighth of what the noise leaves of
`level_tolerance`, if that's less. That tolerance is measured from the followed level, so a jump or a
faster drift still spoils the plate, as `:level_changed`.

**Leave power in hand.** If a face comes to need more than `max_power`, the lock is lost as
`:out_of_power`, which spoils a plate that's being written. A newly measured table is only used if every
face needs at most 99% of `max_power`, and otherwise `lock()` says `:face_too_dim`. To make up any drift
within the range, allow a little over 1% more than `power` times `reference_level` over `min_level`.
For an exposure above 100, allow that percent of it.

## Speed
test/full_plate.stet writes plates of 33,600 by 48,000 dots. On one x86-64 core, a row took about 8
microseconds for a 150-line tint, and 55 at worst, with every other dot on. A sweep takes 1,000.
Neither following the light nor choosing an exposure makes a difference that can be measured.

## What's proved
These hold for every machine that `Driver.new` accepts, and for any calls in any order. They're about
what the driver takes and returns. That the laser and the plate do as they're told is up to the host.
None of them says that a plate ever starts, or ever gets its verdict. If your counter wraps or is set
back during a plate, that plate can stay `:writing` with no lines, while `lock()` says `:locked`.

**A good plate is your bitmap** (core/history.stet and core/bitmap.stet say this exactly).
- It had one line for each row that you loaded, in order, and as many rows as its height.
- Each line's strokes are in order, apart and inside the image. By that line's dot clock, they light
  every tick of each dot that's on in its row, and no tick of any other.
- The dot clock fills a sweep exactly, whatever the row. Each dot starts within a tick of its ideal
  time, lasts at least a tick, and is within a tick of any other's length.
- In any run of a row's dots, the lit ones together last their share of that line's sweep, to within a
  tick. That lines then cover the same share of each inch of the plate is only tested.

**Corrections stay with their faces.**
- A line's face, power and dot clock all come from one entry of the table. The line starts at its start
  pulse, or if that was missed, when it was due.
- On a plate that isn't spoiled, no sweep that the driver counts is skipped, each line is on the face
  after the last one's, and the table's timing doesn't change from the first line to the last. Without
  `reference_level`, nor do its levels or powers.
- The driver's place in the turn moves on by one for each pulse that's accepted or missed, and not at
  all for a stray one.
- A pulse is only accepted from the sensor that's due, within the tolerances and the range of levels.
  One from that sensor that's on time is never ignored: it's accepted, or the lock is lost.
- The lock is also lost if two pulses in a row are missed, or the same one for two turns running. Any
  loss of the lock spoils a plate that's being written.
- The proof stops at the driver's own count of the faces. That it matches the real mirror's is only
  tested.

**Exposure waits for the lock.**
- A line or a stroke is only returned while `lock()` says `:locked`, and a plate only starts at a
  pulse that's accepted.
- Then the table has been measured, and the driver's estimate of a turn is within `turn_tolerance`.
  Since it last found the faces, at least a turn's worth of pulses, and at least 12, have come within
  half the timing tolerance.
- The table is only measured from an unbroken run of pulses: the sensors alternated, every interval was
  within an eighth of its usual length, every turn was at the proper speed, and every level was within
  your range.
- Row 0 starts at most 20 times `turn_ticks` after the last pulse that the table was measured from.
- Row 0 only starts if the last turn, as the driver remembers it, had the room in speed and light that's
  given under "If a plate won't start", to within a tick or a level.
- That the estimate follows the real speed, that the table's numbers are right, and that the last turn is
  remembered truly, are only tested.

**The power follows the light, with `reference_level`.**
- A face's power at 100 percent is always what the rule above gives for its followed levels and the
  measured sweeps, to the nearest whole number, or 1 in place of 0. A new table's powers are at most 99%
  of `max_power`.
- Every pulse that's accepted while the driver is locked is followed, unless its face runs out of power.
  Then the lock is lost, and the table is thrown away. That a high exposure only causes this while its
  plate is being written, and not while it waits, is only tested.
- On a good plate, every accepted pulse was within `level_tolerance` of its followed level, both before
  and after it moved that level.
- On any plate, at any exposure, a line's power is within a thousandth, rounded up, of that face's line a
  turn before.
- Unless the table is measured again, only an accepted pulse moves a level or a power, and only its own
  level and its own face's power.
- That the followed level keeps up with the real light, and smooths its noise, is only tested.

**Each plate has the exposure that you chose.**
- `begin_plate` takes any exposure from 50 to 150, if the last plate has been ended. Otherwise it's
  refused, and changes nothing. No other call changes a plate's exposure.
- Every line's power is within 2 of that percent of what `correction` then gives for its face, and at 100
  it's the same. That holds on any plate, whether the line's start pulse was seen or missed.
- A plate is only written while every face has enough power for its exposure.
- That a plate starts once they all have, and what `lock()` says until then, are only tested. So is that
  the exposure is 100 if it's left out.

**You hear the verdict.**
- A good or spoiled plate stays so until `end_plate`, which succeeds only for a good one. No other
  plate can begin before that.
- A plate only becomes good at a pulse that's accepted, and never at a timer.
- No pulse or timer spoils a plate before its first line, however long it waits for light, power or a
  table. But one that starts with only just enough power can be spoiled by noise after that.

**The laser is safe.** A line's power is never above `max_power`. No stroke is returned after its time,
going by the `now` that you give, and each one goes off again before its line's end pulse is due.

**No call panics,** given proper arguments (see below). The calls that begin and end a plate, load rows,
take pulses and timers, and fetch strokes also always return, and never allocate. The simulator's
indexes and ranges are proved safe too, for a mirror with at least one face. The demo isn't covered.

## What's checked at run time
Your arguments are checked. An empty `out`, or a number outside its type's range, such as a negative time
or a height of 0, panics unless your own code is proved to rule it out. `Driver.new` can also run out
of memory.

## What's only tested
A driver that never locked would meet most of the claims above. So it's only the tests that show these:
- Plates get written at all. The lock is gained, kept and lost when it should be, also after a pause.
- `lock()` gives the right reason for a wait, and a plate starts once the light is right. It waits no longer
  for a table than is said above, even while the motor wanders.
- A plate that waits for slowly rising or falling light or speed is good, and a used driver starts within
  thirty turns of a new one.
- Recognition finds the right face. Measuring gives each face the right length and level, and without
  `reference_level`, the right power.
- With `reference_level`, a line's energy stays within 0.2% through a slow fade with noise, and within
  0.3% at 2 levels a turn. Light that's lost between plates is made up.
- On the simulated plate, rows land on consecutive sweeps, in place and with even energy, and the
  corrections stay on the real faces. That includes all 1,024 ways to miss pulses in five sweeps, and
  generated mixes of outages, stray pulses, late rows, changes of light and pauses.
- A pulse counts as missed just after its tolerance, and strokes are over by the earliest time when the
  end pulse would be accepted.
- A spoiled plate reports the right row and cause, and you have a whole sweep to load a row.

The driver hasn't been tried on a real machine.

## Finding your way in the code
plate.stet has the driver's calls and what they promise. In core/, scanner.stet locks on to the mirror,
face_table.stet keeps the table, start.stet decides whether a plate may start, and row_buffer.stet turns
a row into strokes. The lemmas are in proofs/ and core/proofs/.

Each file in tests/ writes whole plates to check one subject, and its first line names the rules of
NOTES.md that it covers. The machines and the rig that they share are in tests/helpers/.
