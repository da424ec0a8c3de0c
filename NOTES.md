# Notes

## Rules that must always hold
1. On a good plate, every row of my bitmap was exposed once, in order, on consecutive sweeps.
2. Every row has exactly its original dots. None is added, dropped or moved to another's place.
3. A missed sensor pulse never puts one face's corrections on another face.
4. Nothing is exposed until both the speed and the faces are locked, and no plate starts on a table
   that's more than twenty turns old.
5. If my plate is spoiled, I'm told, and it's never called good afterward.
6. An even tint comes out even. Every face puts its dots in the same places, with the same energy, so on
   a good plate, lines with the same row cover the same share of each inch.
7. The laser is never driven above its limit, or left on.
8. No pulses, timers or order of calls can crash the driver in the middle of a plate.
9. A good plate's table, and every pulse accepted while it was written, had light within my range. With
   `reference_level`, each of those pulses was also within `level_tolerance` of the level that its face's
   power was then set for.
10. Waiting for light, speed or a table never spoils a plate, and one that waits for light or speed isn't
    wasted by starting right at the limit.
11. A face's power is only ever moved by its own accepted pulses, or by measuring the table again. Within
    a plate, it never moves by more than a thousandth, rounded up, from one turn to the next.
12. Every line of a good plate had the exposure that I chose for that plate, and one plate's exposure
    never carries over to the next.
13. On a sound mirror, the driver's past never keeps a plate waiting without end.

## Other rules
- The plate moves one line for each sweep from row 0 on, and can't pause. So a late row spoils it.
- Each pulse reports its brightness, and the beam crosses the sensors at a fixed power. If every level
  is 0, and the range allows that, the driver says `:face_too_dim` and never locks.
- The motor has its own controller. The driver only judges its speed.
- Each pulse may be missed for one turn, which leaves one end of one line unchecked, but not for two
  turns running.
- The first lock needs ten turns with no missed or stray pulse and no level outside the range, and then
  a turn (at least 12 pulses) within half the timing and level tolerances. Until then the plate waits,
  however long that takes.
- After missed pulses or a wrong speed, the faces are recognized from the table in about three turns.
  If they're too alike to tell apart, or a pulse's time or level was wrong, they're measured again, and
  their numbers may change. So they are if the speed is lost after they were recognized, and before the
  table has been measured again.
- The table is measured again every ten clean turns between plates, and never during one. So its timing
  never changes during a plate.
- The first lock needs a steadier speed than keeping it does: each sweep and gap within twice
  `timing_tolerance` of the same one a turn before. Measuring again only needs the lock to be kept.
- A table's age runs from the last pulse that it was measured from to row 0's start pulse, and may be
  20 times `turn_ticks`. Recognizing the faces or following the light doesn't make it younger, and its
  age never spoils a plate. If the counter is set back to before that last pulse, the table counts as
  too old.
- Unless a plate is being written, a pulse from before the last one means that the counter was set back.
  The lock is lost, and the faces are measured again.
- A pulse that would have been accepted but for the range loses the lock, as `:level_out_of_range`.
  If it's also beyond `level_tolerance` that's `:level_changed`, and at a wrong speed it's `:off_speed`.
- Until it's locked, the driver judges the light whenever the speed has been steady for two turns.
  `lock()` goes on saying `:light_too_low` or `:light_too_high` until the next such judgment.
- Room only matters to a plate that's waiting. `lock()` then names the limit that's too near, in place of
  `:seeking_faces` or `:locked`, unless it says `:face_too_dim`. The speed is named before the light. The
  mirror is still followed and measured.
- A stray pulse takes no room away, and a missed one counts as on time, with the level of the turn before.
- A dead sensor loses the lock, and `lock()` says `:seeking_speed` until it's mended. But if the driver had
  already found a face too dim or the light out of range, and not locked since, it goes on saying that.
- A stray pulse is ignored, whatever its level, unless that sensor's pulse before or after it is missed.
  Then it counts as the real pulse at the wrong time. One that comes first within the timing tolerance
  is taken for the real pulse.
- Row 0 never begins on a missed start pulse. The plate waits for one that's seen.
- A plate isn't good until a pulse has come on time after its last row began.
- If a newly measured face would need more than `max_power`, or 99% of it with `reference_level`, the
  table isn't used. The driver isn't locked then, even if it was before, and says `:face_too_dim`.
- Ending a plate that isn't finished reports it as spoiled, even if no row was exposed.
- A row's bits after its last dot are ignored. A row with the wrong number of bytes is refused.
- A turn can't be set to more than 2^30 ticks, or its tolerance to more than 1/32 of that setting
  or less than `faces * timing_tolerance / 2`.
- A `reference_level` that's 0 or outside the range is refused as `:reference_out_of_range`, after every
  other check.

With `reference_level`:
- A face needs `power`, times `reference_level` over the mean of its two sensors' levels, times the
  average sweep over its own. That's rounded to the nearest whole number before it's given or compared
  with a limit, but never down to 0. Changes of speed aren't made up.
- While the driver is locked, each accepted pulse moves that sensor's level for that face toward its own.
  `level_tolerance` is measured from that followed level, and the faces are recognized by it too.
- A start pulse already counts toward the power of the line that it begins.
- Measuring again replaces the followed levels. If the pulse that ends the measuring is beyond
  `level_tolerance` of its new level, the lock is lost, so that no plate starts on it.
- A face whose followed level needs more than `max_power` loses the lock as `:out_of_power`, unless that
  pulse gives another loss. A plate that's being written is spoiled, and the faces are measured again.

With an exposure:
- A line's power is that percent of its face's need before the need is rounded. It's then rounded as a
  need is. Scaling the rounded power would break rule 11.
- A plate doesn't start while any face would need more than `max_power` at its exposure, even a face that
  it's too short to use. It waits unspoiled, and `lock()` says `:face_too_dim` in place of `:locked`. The
  mirror is still followed, so a plate that's begun in its place doesn't wait for the lock again.
- While a plate is being written, a face whose followed level needs more than `max_power` at that plate's
  exposure loses the lock as `:out_of_power` too.
- An exposure needn't leave 1% of `max_power` in hand, as a new table does. Every one that fits is written.
- The limits on a face's power at 100 percent hold whatever the exposure. So a low one doesn't let a
  face be used that's too dim.
