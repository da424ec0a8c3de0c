// Holds one bitmap row, and turns it into the times when the laser goes on and off.

import ./dot_clock { DotClock }

// A run of exposed dots, in ticks after its line's start. The laser is only ever told to go on
// together with when to go off, so a line that's abandoned can't leave it on.
pub data Stroke { on: u32 = 0, off: u32 = 0 }

// The row is kept as its edges: bit i is set if dot i differs from the one before it. So the cost
// of a line goes by its strokes, and not by its dots. There's always room for an edge after the
// last dot.
pub type RowBuffer {
  pub readonly width: Size,
  edges: List<u64>,
  // The edges that haven't been read are `unread`, from the word at `word`, and all later words.
  word: Size = 0,
  unread: u64 = 0,
  pub readonly strokes_left: Size = 0,
} where edges.size == width / 64 + 1

pub fn RowBuffer.new(width: Size) -> RowBuffer {
  RowBuffer { width, edges: List.filled(width / 64 + 1, u64(0)) }
}

// Takes a row of eight dots to a byte, with the first in the highest bit. Bits after the last dot
// are ignored.
pub fn RowBuffer.load(edit self, row: [u8]) {
  require row.size == @width.ceil_div(8)

  last = @width / 64
  var before: u64 = 0, edge_count = 0
  for at in 0..last {
    dots = row.load_be64(at * 8).reverse_bits()
    edges = edges_of(dots, before)
    @edges[at] = edges
    edge_count += edges.count_ones()
    before = dots
  }

  tail = row[last * 8..].load_le64_padded().swap_bytes().reverse_bits()
  @edges[last] = edges_of(tail & ((u64(1) << (@width % 64)) - 1), before)
  @strokes_left = (edge_count + @edges[last].count_ones()) / 2
  @word = 0
  @unread = @edges[0]
}

// Both words have their first dot in the lowest bit.
fn edges_of(dots: u64, before: u64) -> u64 { dots ^ ((dots <<% 1) | (before >> 63)) }

// Writes as many of the next strokes as fit in `out`, and returns how many that was. The row's
// first dot is `margin` dots after the start sensor.
pub fn RowBuffer.next_strokes(
  edit self,
  clock: DotClock,
  margin: Size,
  edit out: [Stroke],
) -> Size {
  require margin + @width <= clock.span
  claim result == min(out.size, old @strokes_left) and @strokes_left == old @strokes_left - result

  count = min(out.size, @strokes_left)
  var word = @word, unread = @unread
  for edit stroke in out[..count] {
    on = next_edge(@edges, edit word, edit unread)
    off = next_edge(@edges, edit word, edit unread)
    stroke = Stroke { on: clock.tick_of(margin + on), off: clock.tick_of(margin + off) }
  }

  @word = word
  @unread = unread
  @strokes_left -= count
  count
}

// Returns the dot that has the next edge. There has to be one.
inline fn next_edge(edges: [u64], edit word: Size, edit unread: u64) -> Int {
  while unread == 0 {
    word += 1
    unread = edges[word]
  }

  dot = word * 64 + unread.trailing_zeros()
  unread &= unread - 1
  dot
}
