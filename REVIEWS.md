# Reviews

## 2027-01-09, at b906d81
**Tried,** with callers that aren't committed:
- README's example as a package user, the demo (its figures match) and the full plates.
- 48,000 plates on 6,000 random machines, against a check of my own: 1 to 36 faces, alike, repeating or
  unequal, sweeps of 10% to 95% of a face, exposures of 50 to 150, with and without `reference_level`,
  times near 1.8e18, pauses, and missed and stray pulses. Every plate with no fault was good. On every
  good plate the rows, faces and dots were right, and the energy was within the noise or 0.08%.
- A wandering motor, a counter that's set back or wraps, exposures at the laser's limit, and the gaps
  that README.md names.

Nothing panicked, and no bad plate was called good, except through those gaps.

### Bugs
Both keep a plate waiting while `lock()` says `:locked`. "README's machine" has `reference_level` 17,000,
and the host passes on every pulse and timer.

**1. With a motor that wanders within its tolerance, the next plate waits too long, or without end.**
- Input: README's machine, and `Mirror.realistic(machine, seed: 1)` with `wander = 0.0004`, where
  `turn_tolerance` allows 0.001. Write a plate of 370 rows, end it, and begin one of 8 rows at once.
- Worse input: the same with 16 faces, `turn_ticks` 16,000,000 and `turn_tolerance` 16,000. Lock with
  `wander = 0.0`, and set it to 0.0003 at a sweep whose number is a multiple of 500, so that the speed
  doesn't jump. Write a plate of 48,000 rows, end it, and begin one of 8 rows.
- Right answer: the second plate starts within eleven turns. README.md says that the wait for a table
  "takes at most eleven turns, unless a missed or stray pulse, or a lost lock, starts the measuring
  again", and none of those happens.
- What it did: the first plate is good, and `lock()` says `:locked` after every sweep from then on. With
  6 faces, the second plate waited 151 sweeps, which is 25 turns. With 16, it was still `:waiting` after
  7,500 turns, when I stopped.

**2. If the counter is set back between plates, the next plate waits until it has caught up.**
- Input: README's machine. Write 48,000 rows on `Mirror.realistic(machine, seed: 1)`, and end the plate.
  Restart the counter from 0 with `Mirror(machine, mirror.faces)`, and begin a plate of 8 rows.
- Right answer: the table is measured again and the plate starts in about eleven turns, as it does (61
  sweeps) if a late `on_timer` comes before the restart. README.md asks for times in order, but NOTES.md
  allows for this case, and says just that "the table counts as too old".
- What it did: it waited 48,310 sweeps, as long as the counter had run before, and `lock()` said
  `:locked` for all but 67 of them. So a machine that had been on for an hour would wait an hour.

### For the owner to decide
These are stated or look deliberate, but could hurt a user. All are on README's machine.
- **An exposure right at the laser's limit wastes the plate** (NOTES.md's second question). At 133, a face
  at 16,950 needs 40,018, so the plate should wait. With level noise of 30 it starts anyway, and is then
  spoiled. That happened to 20 of 20 plates of 48,000 rows, at each of five levels from 16,950 to 16,965.
- **An exposure that the laser can't give waits without end** (NOTES.md's first question). `lock()` says
  why, but README's example loop doesn't look at it, and so would never end at 150.
- **One missed pulse in every ten turns blocks the next plate,** though a plate that has started would
  bridge it. With one in 59 sweeps, it was still `:waiting` and `:locked` after 10,000 turns.
- **A counter that goes back during a plate holds up the verdict.** Restarted at row 4,000, the plate stayed
  `:writing` for 4,243 sweeps with no line, and was then spoiled. With a 32-bit counter that wraps, it
  was still `:writing` and `:locked` after 100,000 sweeps. core/pulse.stet rules wrapping out.
- **A good plate can have one line far out of place.** A face that started 5,000 ticks late in the last
  turn, with that pulse missed and its end on time, put a line 247 dots out.
- **A good plate can be uneven.** One sensor that slowly came to read 20% low made the energy rise by 11%
  along the plate. Without `reference_level`, two faces that moved by 198 in opposite directions left
  stripes of 2.4%.
- **`:face_too_dim` outlasts its cause.** After the faces were cleaned, `lock()` still said it through 1,000
  turns with a dead sensor, and 1,000 at half speed. NOTES.md gives `:seeking_speed` for a dead sensor.

## 2027-01-09, a second review, at 6dfc68a
**Tried,** with callers that aren't committed, where the review above didn't look:
- How much of each line a tint really covers, with counters of 100 MHz to 1 GHz and four patterns.
- Light and speed that come into range slowly, light that dips now and then, and Gaussian noise.
- A used driver against a new one, after 20,000 random histories of plates, pauses, lost pulses, changes
  of speed and light, and faces that moved or swapped places. The used one wrote a good plate whenever
  the new one did, and waited at most 25 turns. Bug 2 needs a motor near the edge of its tolerance.
- The time from row 0's pulse to its first strokes, when that pulse also has the table measured. The
  median was 2 microseconds with 6 faces and 13 with 72. README's margin gives 14.
- The demo, when it can't save its picture. It says so.

Nothing panicked. The two bugs above weren't tried again, and the code hasn't changed since.

### Bugs
**1. The dot clock's correction can itself put stripes in an even tint, on a good plate.**
- Input: README's machine on a 125 MHz counter, so `turn_ticks` 750,000, `turn_tolerance` 750,
  `sweep_ticks` 87,500 and `timing_tolerance` 4. A dot lasts 2.5 ticks. Use `Mirror(machine, faces)`, with
  every `reflectivity` 0.85 and `stretch` 2 and -2 by turns. Write 12 rows in which every byte is 0xaa,
  and add up each trace's marks over the first 2,400 dots, which is an inch.
- Right answer: every line covers about the same share of that inch. SPEC.md says that "printed tints show
  no stripes", and NOTES.md's rule 6 that "an even tint comes out even". With one uncorrected dot clock
  for all the faces, the lines do match, to 0.01%.
- What it did: the plate is good, and its lines cover 60% and 40% by turns. A 150-line tint (bytes 0x03,
  0x80) covers 20% and 17.5% by turns. On README's 1 GHz machine with just `sweep_ticks` changed, to
  717,500, 0xaa covers 51.2% and 48.8%.
- Every edge is within a tick of its place, as README.md promises, and `Trace.energy` is even, so neither
  shows it. I saw it where a dot lasts a whole number of ticks and a half or a quarter. README's own 20
  ticks are fine.

**2. After a face moves by less than `timing_tolerance`, a used driver may not lock again for minutes.**
- Input: README's machine with `turn_tolerance` 60, and `Mirror.realistic(machine, seed: 1)` with
  `wander = 0.0` and `target_speed = 6e6 / (6e6 + 45.0)`, so every turn is 45 ticks too long. Write 600
  rows and end the plate. Make no calls for 6,000 sweeps, and add 8 to face 0's `stretch`. Begin a plate
  of 48,000 rows, and pass on every pulse and timer.
- Right answer: the faces are measured again, and the plate is written. README.md lets a host stop calling
  "for as long as you like", and the speed, light and pulses are all proper. A new driver on a copy of that
  mirror starts after 66 sweeps, and its plate is good.
- What it did: the plate was still `:waiting` after 600,000 sweeps, which is ten minutes, when I stopped.
  `lock()` said `:seeking_speed` for 72% of them, and nearly always `:seeking_faces` otherwise.
- README's own `turn_tolerance` does the same with turns 5,985 ticks too long. At exactly the proper
  speed, with `turn_tolerance` 36, it waited 412,443 sweeps, after the six faces' `stretch` moved by 8, 1,
  -7, -8, -1 and 7, and their `delay` by 0, 10, 10, 0, -10 and -10.

**3. A plate that waits for a laser to warm up is usually spoiled.**
- Input: README's machine and `Mirror.realistic(machine, seed: 1)`. Take the same amount off every face's
  `reflectivity`, so that the dimmest is at level 14,900. Begin a plate of 48,000 rows, and raise every
  face by 0.1 levels a turn, which is about as fast as the fade in test/full_plate.stet.
- Right answer: it waits, and is good. NOTES.md's rule 11 is "Waiting for light or for a table never spoils
  a plate", and README.md says that it "waits unspoiled until the light is right". The light only gets
  better, and a plate that's begun at sweep 8,000, under half a second later, is good with all 50 seeds.
- What it did: it started at sweep 7,563, and was spoiled at row 23 as `:level_out_of_range`. So were 42
  of seeds 1 to 50, and all 50 at 0.02 levels a turn.
- This one is arguable, since a pulse really was out of range, by its noise. But README.md only warns of
  that for a plate with just enough power, and a host can't choose where a waiting plate starts.

### For the owner to decide
All are on README's machine.
- **A motor that spins up slowly wastes the first plate,** much as in bug 3. README's example begins its
  plate during the spin-up, but the simulator's motor settles in a fraction of a second. With the gap to
  the proper speed closing by 1/10,000 a sweep, and the usual wander, the plate started at sweep 62,086
  and was spoiled at row 185 as `:off_speed`. That happened from 50 of 50 starting speeds, from 26 at
  1/5,000, and from none at 1/1,000. A plate that was begun a second later was good.
- **"About eight times the sensors' noise" has to mean their peak noise,** and README.md doesn't say so.
  With Gaussian noise of 1.5 ticks RMS and `timing_tolerance` 12, 12 of 50 full plates were spoiled as
  `:pulse_moved`. With 14, none was.
- **Light that's out of range only now and then is blamed on the motor.** With one face's end pulse at
  14,000 in every other turn, the plate waited, and `lock()` said `:seeking_speed` through all of 10,000
  turns. At one turn in five, from either sensor, it never said `:light_too_low` either.
