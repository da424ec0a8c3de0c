const usual = 17_000 * one_level

test "a pulse closes an eighth of the gap, up to a 2,048th of the face's two levels" {
  (gap, step) = each((0, 0), (8, one_level), (128, 16 * one_level), (2000, 68_000))
  sign = each(-1, 1)
  expect followed(usual, u16(17_000 + sign * gap), 2 * usual) == usual + sign * step
}

test "a steady level is reached exactly, even from nothing" {
  (from, to) = each((17_000, 16_999), (17_000, 17_001), (0, 50), (50, 0), (65_000, 65_535))
  var level = from * one_level
  for _ in 0..200 { level = followed(level, u16(to), level + usual) }
  expect level == to * one_level
}
