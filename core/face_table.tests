import ./helpers { pulses_of, small, unequal }
import ../simulator { Face, Mirror }

fn table_of(edit mirror: Mirror) -> FaceTable {
  var table = FaceTable(small)
  table.measure(small, pulses_of(edit mirror, 61)[..121])
  table
}

fn table_for(faces: [Face]) -> FaceTable {
  var mirror = Mirror(small, faces)
  table_of(edit mirror)
}

// Shows the table a turn of these faces, which ends at the start of `face`.
fn FaceTable.recognize_turn(self, faces: [Face], face: Size) -> Int? {
  var mirror = Mirror(small, faces)
  mirror.jitter = 1.5
  mirror.speed = 1.0005
  mirror.target_speed = 1.0005
  @recognize(small, pulses_of(edit mirror, 7 + face)[..13 + 2 * face])
}

test "each face's sweep is measured, and scales with the turn" {
  table = table_for(unequal)
  expect List.filled_by(6, face => table.ticks_after(2 * face, 6_000_000) - 700_000)
    == [0, 60, -70, 20, -30, 50]
  expect table.ticks_after(1, 6_000_000) == 300_120 and table.ticks_after(0, 6_006_000) == 700_700
}

test "a dimmer face gets more power" {
  table = table_for(unequal)
  expect List.filled_by(6, face => table.power(face))
    == [28_334, 31_873, 30_003, 26_842, 34_002, 29_998]
}

test "a face's power at any exposure is that percent of its power, if the laser has that much" {
  table = table_for(unequal)
  (face, exposure) = (each(0..6), each(50..=150))
  wanted = F64(table.power(face)) * F64(exposure) / 100.0
  match table.power_at(small, face, exposure) {
    some(power) => expect power <= 40_000 and (F64(power) - wanted).abs() <= 1.25
    none => expect wanted > 40_000.0
  }

  expect table.power_at(small, face, 100) == table.power(face)
}

test "the dimmest face limits the exposure" {
  exposure = each(50..=150)
  expect table_for(unequal).has_power_for(small, exposure) == (exposure <= 117)
}

test "a mirror that's slowing down isn't taken to have unequal faces" {
  var mirror = Mirror(small, List.filled(6, Face {}))
  var pulses = List<Pulse>(), table = FaceTable(small)
  for sweep in 0..61 {
    mirror.speed = 1.0 - 5e-6 * F64(sweep)
    pulses.extend(mirror.next_sweep().pulses)
  }

  table.measure(small, pulses[..121])
  expect table.ticks_after(2 * each(0..6), 6_000_000) == 700_000
}

test "a face that's too dim to correct leaves the table unmeasured" {
  (reflectivity, is_usable) = each((0.0, false), (0.63, false), (0.65, true))
  table = table_for(List.filled(5, Face {}) + [Face { reflectivity }])
  expect table.is_measured == is_usable
}

test "faces are recognized from any position, by any one kind of flaw" {
  faces = List.filled(5, Face {})
    + [each(Face { delay: 70.0 }, Face { stretch: 70.0 }, Face { reflectivity: 0.87 })]
  face = each(0..6)
  expect table_for(faces).recognize_turn(faces, face) == face
}

test "a pattern that fits in two positions isn't recognized" {
  faces = each(
    List.filled(6, Face {}),
    unequal[..3] + unequal[..3],
    List.filled(5, Face {}) + [Face { stretch: 35.0 }],
  )

  expect table_for(faces).recognize_turn(faces, each(0..6)) is none
}

test "a mirror that has changed isn't recognized" {
  var faces = copy unequal
  faces[4].reflectivity -= 0.015
  expect table_for(unequal).recognize_turn(faces, each(0..6)) is none
}

expect FaceTable(small).recognize_turn(unequal, 0) is none
