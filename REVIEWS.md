# Reviews

## 2027-01-09, at b906d81
**Tried,** with callers that aren't committed:
- README's example as a package user, the demo (its figures match) and the full plates.
- 48,000 plates on 6,000 random machines, against a check of my own: 1 to 36 faces, alike, repeating or
  unequal, sweeps of 10% to 95% of a face, exposures of 50 to 150, with and without `reference_level`,
  times near 1.8e18, pauses, and missed and stray pulses. Every plate with no fault was good. On every
  good plate the rows, faces and dots were right, and the energy was within the noise or 0.08%.
- A wandering motor, a counter that's set back or wraps, exposures at the laser's limit, and the gaps
  that README.md names.

Nothing panicked, and no bad plate was called good, except through those gaps.

### Bugs
Both keep a plate waiting while `lock()` says `:locked`. "README's machine" has `reference_level` 17,000,
and the host passes on every pulse and timer.

**1. With a motor that wanders within its tolerance, the next plate waits too long, or without end.**
- Input: README's machine, and `Mirror.realistic(machine, seed: 1)` with `wander = 0.0004`, where
  `turn_tolerance` allows 0.001. Write a plate of 370 rows, end it, and begin one of 8 rows at once.
- Worse input: the same with 16 faces, `turn_ticks` 16,000,000 and `turn_tolerance` 16,000. Lock with
  `wander = 0.0`, and set it to 0.0003 at a sweep whose number is a multiple of 500, so that the speed
  doesn't jump. Write a plate of 48,000 rows, end it, and begin one of 8 rows.
- Right answer: the second plate starts within eleven turns. README.md says that the wait for a table
  "takes at most eleven turns, unless a missed or stray pulse, or a lost lock, starts the measuring
  again", and none of those happens.
- What it did: the first plate is good, and `lock()` says `:locked` after every sweep from then on. With
  6 faces, the second plate waited 151 sweeps, which is 25 turns. With 16, it was still `:waiting` after
  7,500 turns, when I stopped.

**2. If the counter is set back between plates, the next plate waits until it has caught up.**
- Input: README's machine. Write 48,000 rows on `Mirror.realistic(machine, seed: 1)`, and end the plate.
  Restart the counter from 0 with `Mirror(machine, mirror.faces)`, and begin a plate of 8 rows.
- Right answer: the table is measured again and the plate starts in about eleven turns, as it does (61
  sweeps) if a late `on_timer` comes before the restart. README.md asks for times in order, but NOTES.md
  allows for this case, and says just that "the table counts as too old".
- What it did: it waited 48,310 sweeps, as long as the counter had run before, and `lock()` said
  `:locked` for all but 67 of them. So a machine that had been on for an hour would wait an hour.

### For the owner to decide
These are stated or look deliberate, but could hurt a user. All are on README's machine.
- **An exposure right at the laser's limit wastes the plate** (NOTES.md's second question). At 133, a face
  at 16,950 needs 40,018, so the plate should wait. With level noise of 30 it starts anyway, and is then
  spoiled. That happened to 20 of 20 plates of 48,000 rows, at each of five levels from 16,950 to 16,965.
- **An exposure that the laser can't give waits without end** (NOTES.md's first question). `lock()` says
  why, but README's example loop doesn't look at it, and so would never end at 150.
- **One missed pulse in every ten turns blocks the next plate,** though a plate that has started would
  bridge it. With one in 59 sweeps, it was still `:waiting` and `:locked` after 10,000 turns.
- **A counter that goes back during a plate holds up the verdict.** Restarted at row 4,000, the plate stayed
  `:writing` for 4,243 sweeps with no line, and was then spoiled. With a 32-bit counter that wraps, it
  was still `:writing` and `:locked` after 100,000 sweeps. core/pulse.stet rules wrapping out.
- **A good plate can have one line far out of place.** A face that started 5,000 ticks late in the last
  turn, with that pulse missed and its end on time, put a line 247 dots out.
- **A good plate can be uneven.** One sensor that slowly came to read 20% low made the energy rise by 11%
  along the plate. Without `reference_level`, two faces that moved by 198 in opposite directions left
  stripes of 2.4%.
- **`:face_too_dim` outlasts its cause.** After the faces were cleaned, `lock()` still said it through 1,000
  turns with a dead sensor, and 1,000 at half speed. NOTES.md gives `:seeking_speed` for a dead sensor.
