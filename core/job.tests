fn Job.load_all_wanted(edit self) {
  while @wanted_row() is not none { @note_loaded() }
}

test "a buffer is free again when its row's sweep ends" {
  var job = Job(3)
  job.load_all_wanted()
  expect job.loaded == 2 and job.begin_sweep(true, true) and job.wanted_row() is none
  job.end_sweep(is_seen: true, is_sent: true)
  expect job.wanted_row() == 2
}

test "a plate that's waiting is unharmed by a lost lock" {
  var job = Job(1)
  expect not job.begin_sweep(true, may_start: false)
  job.spoil(:lock_lost(:off_speed))
  job.load_all_wanted()
  expect job.phase == :waiting and job.begin_sweep(true, may_start: true)
}

test "the conditions for starting hold back a plate's first row, and no other" {
  var job = Job(2)
  job.load_all_wanted()
  expect not job.begin_sweep(true, may_start: false) and job.phase == :waiting
  expect job.begin_sweep(true, may_start: true)
  job.end_sweep(is_seen: true, is_sent: true)
  expect job.begin_sweep(true, may_start: false)
}

test "a plate isn't good until a pulse has come after its last row" {
  var job = Job(1)
  job.load_all_wanted()
  _ = job.begin_sweep(true, true)
  job.end_sweep(is_seen: false, is_sent: true)
  expect job.phase == :between_rows
  expect not job.begin_sweep(true, true) and job.phase == :good
}

test "a late row spoils the plate, for good" {
  var job = Job(2)
  job.note_loaded()
  _ = job.begin_sweep(true, true)
  job.end_sweep(is_seen: true, is_sent: true)
  expect not job.begin_sweep(true, true) and job.wanted_row() is none
  job.spoil(:lock_lost(:off_speed))
  expect job.phase == :spoiled(Spoiled { row: 1, cause: :row_late })
}

test "a row that the laser didn't get spoils the plate" {
  var job = Job(1)
  job.load_all_wanted()
  _ = job.begin_sweep(true, true)
  job.end_sweep(is_seen: true, is_sent: false)
  expect job.phase == :spoiled(Spoiled { row: 0, cause: :strokes_late })
}

expect "{Spoiled { row: 7, cause: :lock_lost(:pulses_missed) }}"
  == "the plate was spoiled at row 7: two pulses in a row were missed"
