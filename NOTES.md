# Notes

## Rules that must always hold
1. On a good plate, every row of my bitmap was exposed once, in order, on consecutive sweeps.
2. Every row has exactly its original dots. None is added, dropped or moved to another's place.
3. A missed sensor pulse never puts one face's corrections on another face.
4. Nothing is exposed until both the speed and the faces are locked, and no plate starts on a table
   that's more than twenty turns old.
5. If my plate is spoiled, I'm told, and it's never called good afterward.
6. An even tint comes out even. Every face puts its dots in the same places, with the same energy, so on
   a good plate, lines with the same row cover the same share of each inch.
7. The laser is never driven above its limit, or left on.
8. No pulses, timers or order of calls can crash the driver in the middle of a plate.
9. A good plate's table, and every pulse accepted while it was written, had light within my range. With
   `reference_level`, each of those pulses was also within `level_tolerance` of the level that its face's
   power was then set for.
10. Waiting for light, speed or a table never spoils a plate, and one that waits for light or speed isn't
    wasted by starting right at the limit.
11. A face's power is only ever moved by its own accepted pulses, or by measuring the table again. Within
    a plate, it never moves by more than a thousandth, rounded up, from one turn to the next.
12. Every line of a good plate had the exposure that I chose for that plate, and one plate's exposure
    never carries over to the next.
13. On a sound mirror, the driver's past never keeps a plate waiting without end.

## Other rules
The machine:
- The motor has its own controller, and the driver only judges its speed. The beam crosses the sensors at
  a fixed power.
- A turn can't be set to more than 2^30 ticks, or its tolerance to more than 1/32 of that setting
  or less than `faces * timing_tolerance / 2`.
- A `reference_level` that's 0 or outside the range is refused as `:reference_out_of_range`, after every
  other check.
- A row's bits after its last dot are ignored. A row with the wrong number of bytes is refused.

The lock and the table:
- After missed pulses or a wrong speed, the faces are recognized from the table in about three turns.
  If they're too alike to tell apart, or a pulse's time or level was wrong, or a face ran out of power,
  they're measured again, and their numbers may change. So they are if the speed is lost after they were
  recognized, and before the table has been measured again.
- Unless a plate is being written, a pulse from before the last one means that the counter was set back.
  The lock is lost, and the faces are measured again.
- Only measuring makes a table younger, and its age never spoils a plate. If the counter is set back to
  before the last pulse that it was measured from, the table counts as too old.
- A newly measured table with a face that's too dim isn't used, and the driver isn't locked then, even if
  it was before. That includes a mirror whose levels are all 0, if the range allows that.
- A stray pulse is ignored, whatever its level, unless that sensor's pulse before or after it is missed.
  Then it counts as the real pulse at the wrong time. One that comes first within the timing tolerance
  is taken for the real pulse.
- A pulse that would have been accepted but for the range loses the lock, as `:level_out_of_range`.
  If it's also beyond `level_tolerance` that's `:level_changed`, and at a wrong speed it's `:off_speed`.
  Any of those is reported in place of `:out_of_power`.

What `lock()` says:
- Until it's locked, the driver judges the light whenever the speed has been steady for two turns.
  `lock()` goes on saying `:light_too_low` or `:light_too_high` until the next such judgment, and
  `:face_too_dim` until the faces are next measured. Light that's out of range is named first.
- A dead sensor loses the lock, and `lock()` says `:seeking_speed` until it's mended. But if the driver had
  already found a face too dim or the light out of range, and not locked since, it goes on saying that.
- Room, and the power for an exposure, only matter to a plate that's waiting. `lock()` names the power
  first, in place of `:locked`. Then it names the speed and then the light, in place of `:seeking_faces` or
  `:locked`. The lock is kept meanwhile, so `lock()` says `:locked` again as soon as the plate is ended.

Starting and ending a plate:
- A stray pulse takes no room away, and a missed one counts as on time, with the level of the turn before.
- Every face needs the power for a plate's exposure, even one that the plate is too short to use. But an
  exposure needn't leave 1% of `max_power` in hand, as a new table does.
- A plate isn't good until a pulse has come on time after its last row began.
- Ending a plate that isn't finished reports it as spoiled, however many of its rows were exposed.

A face's power:
- A face's need is rounded to the nearest whole number before it's given or compared with a limit. With
  `reference_level`, it's never rounded down to 0. A plate's exposure scales the need before it's rounded,
  since scaling the rounded power would break rule 11.
- With `reference_level`, the faces are recognized by their followed levels, and a start pulse already
  counts toward the power of the line that it begins.
- Measuring again replaces the followed levels. If the pulse that ends the measuring is beyond
  `level_tolerance` of its new level, the lock is lost, so that no plate starts on it.
