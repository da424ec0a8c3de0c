// The plain version, which looks at one dot at a time, and divides where the clock multiplies.
fn plain_strokes(row: [u8], width: Size, clock: DotClock, margin: Size) -> List<Stroke> {
  var strokes = List<Stroke>(), was_on = false, lit = 0, dark = margin
  for dot in 0..width {
    is_on = ((row[dot / 8] >> (7 - dot % 8)) & 1) == 1
    if is_on and not was_on { strokes.push(Stroke { on: plain_time(clock, lit, dark) }) }
    if is_on {
      lit += 1
      strokes[strokes.size - 1].off = plain_time(clock, lit, dark)
    } else {
      dark += 1
    }

    was_on = is_on
  }

  strokes
}

fn plain_time(clock: DotClock, lit: Int, dark: Int) -> u32 {
  (ticks, span) = (clock.sweep_ticks, clock.span)
  u32((lit * ticks + span / 2) / span + (dark * ticks + (span - 1) / 2) / span)
}

fn RowBuffer.drain(edit self, clock: DotClock, margin: Size, room: Size) -> List<Stroke> {
  var strokes = List<Stroke>(), out = List.filled(room, Stroke {})
  loop {
    count = @next_strokes(clock, margin, edit out)
    if count == 0 { return strokes }
    strokes.extend(out[..count])
  }
}

test "neighboring dots join in one stroke, and padding is ignored" {
  var buffer = RowBuffer(10)
  buffer.load([0b1100_1001, 0b1111_1111])
  expect buffer.drain(DotClock(200, 20), 5, 8)
    == [Stroke { on: 50, off: 70 }, Stroke { on: 90, off: 100 }, Stroke { on: 120, off: 150 }]
}

test "blank, solid and striped rows of every width match the plain version" {
  width = each(1..200)
  row = List.filled(width.ceil_div(8), u8(each(0x00, 0xff, 0xaa, 0x55, 0x81)))
  clock = DotClock(3779, width + 3)
  var buffer = RowBuffer(width)
  buffer.load(row)
  expect buffer.drain(clock, 3, 7) == plain_strokes(row, width, clock, 3)
}

test "any row matches the plain version, in pieces of any size" (
  runs: [(u8, u8)],
  cut: u8,
  room: u8,
) {
  row = runs.flat_map(((byte, count)) => List.filled(count % 20, byte)) + [0x5a]
  width = row.size * 8 - cut % 8
  clock = DotClock(width * 19 + 1000, width + 40)
  var buffer = RowBuffer(width)

  // A row that was only partly read leaves nothing behind.
  buffer.load(List.filled(row.size, u8(0xaa)))
  var one = [Stroke {}]
  _ = buffer.next_strokes(clock, 20, edit one)

  buffer.load(row)
  expect buffer.drain(clock, 20, Int(room) + 1) == plain_strokes(row, width, clock, 20)
}
