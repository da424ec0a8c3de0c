// Holds one bitmap row, and turns it into the times when the laser goes on and off.

must not panic

part proofs/row_buffer

import ./bitmap {
  Row, edge_is_listed, edges_alternate, edges_are_in_order, edges_never_go_back, rank_grows,
  rank_stays, stroke_adds_its_dots,
}
import ./dot_clock { Amount, DotClock }

// A run of exposed dots, in ticks after its line's start. The laser is only ever told to go on
// together with when to go off, so a line that's abandoned can't leave it on.
pub data Stroke { on: u32 = 0, off: u32 = 0 }

// The row is kept as its edges: bit i is set if dot i differs from the one before it. So the cost
// of a line goes by its strokes, and not by its dots. There's always room for an edge after the
// last dot.
pub type RowBuffer {
  pub readonly width: Size,
  edges: List<u64>,
  // The edges that haven't been read are `unread`, from the word at `word`, and all later words.
  word: Size = 0,
  unread: u64 = 0,
  pub readonly strokes_left: Size = 0,
  // How many dots the strokes that have been read cover.
  lit: Amount = 0,
  // The row that was last loaded.
  pub readonly row: ProofOnly<Row>,
} where edges.size == width / 64 + 1, word < edges.size
  claim @row.width == @width and holds_edges(@edges, @row)
  claim is_cursor(@edges, @word, @unread)
  claim @row.rank(position(@word, @unread)) + 2 * @strokes_left == @row.rank(@width + 1)
  claim @lit == @row.lit_in(@row.edges().size / 2 - @strokes_left) and @lit <= @width

pub fn RowBuffer.new(width: Size) -> RowBuffer {
  claim result.width == width

  spec blank = Row { bytes: [], width }
  RowBuffer { width, edges: List.filled(width / 64 + 1, u64(0)), row: proof_only(blank) }
}

// Takes a row of eight dots to a byte, with the first in the highest bit. Bits after the last dot
// are ignored.
pub fn RowBuffer.load(edit self, row: [u8]) {
  require row.size == @width.ceil_div(8)
  claim @row == Row { bytes: row, width: @width } and @width == old @width
  claim 2 * @strokes_left == @row.edges().size

  spec loaded = Row { bytes: row, width: @width }
  last = @width / 64
  var before: u64 = 0, edge_count = 0
  for at in 0..last {
    invariant every done in 0..at { has_edges(@edges[done], loaded, 64 * done) }
    invariant bit(before, 63) == loaded.is_on(64 * at - 1)
    invariant edge_count == loaded.rank(64 * at) and 0 <= edge_count <= 64 * at

    dots = whole_word(row, @width, at)
    edges = edges_of(dots, before)
    proof edges_of_dots(loaded, 64 * at, dots, before)
    proof count_from(edges, loaded, 64 * at, 0)
    @edges[at] = edges
    edge_count += edges.count_ones()
    before = dots
  }

  tail = last_word(row, @width)
  @edges[last] = edges_of(tail, before)
  proof edges_of_dots(loaded, 64 * last, tail, before)
  proof count_from(@edges[last], loaded, 64 * last, 0)
  proof rank_stays(loaded, @width + 1, 64 * last + 64)
  proof edges_alternate(loaded, @width + 1)
  @strokes_left = (edge_count + @edges[last].count_ones()) / 2
  @lit = 0
  @word = 0
  @unread = @edges[0]
  @row = proof_only(loaded)
  proof start_of_word(loaded, 0, @unread)
}

inline fn whole_word(row: [u8], width: Size, at: Size) -> u64 {
  require row.size == width.ceil_div(8), at < width / 64
  claim has_dots(result, Row { bytes: row, width }, 64 * at)

  bytes = row.load_be64(at * 8)
  proof dots_of_bytes(Row { bytes: row, width }, at, bytes)
  bytes.reverse_bits()
}

// The dots after the last whole word, without the row's padding.
inline fn last_word(row: [u8], width: Size) -> u64 {
  require row.size == width.ceil_div(8)
  claim has_dots(result, Row { bytes: row, width }, width / 64 * 64)

  bytes = row[width / 64 * 8..].load_le64_padded()
  proof dots_of_bytes(Row { bytes: row, width }, width / 64, bytes.swap_bytes())
  bytes.swap_bytes().reverse_bits() & ((u64(1) << (width % 64)) - 1)
}

// Both words have their first dot in the lowest bit.
fn edges_of(dots: u64, before: u64) -> u64 { dots ^ ((dots <<% 1) | (before >> 63)) }

// Writes as many of the next strokes as fit in `out`, and returns how many that was. The row's
// first dot is `margin` dots after the start sensor.
pub fn RowBuffer.next_strokes(
  edit self,
  clock: DotClock,
  margin: Size,
  edit out: [Stroke],
) -> Size {
  require margin + @width <= clock.span
  claim result == min(out.size, old @strokes_left) and @strokes_left == old @strokes_left - result
  claim @row == old @row and @width == old @width

  // These are the row's next strokes, with none left out.
  claim every at in 0..result {
    @row.has_stroke(@row.edges().size / 2 - old @strokes_left + at, out[at], clock, margin)
  }

  claim every stroke in out[..result] {
    out[0].on <= stroke.on < stroke.off <= @row.tick_of(clock, margin, @width)
  }

  count = min(out.size, @strokes_left)
  var word = @word, unread = @unread, lit: Amount = @lit, lit_ticks = clock.lit_ticks(lit)
  spec first = @row.edges().size / 2 - @strokes_left
  proof edges_alternate(@row, @width + 1)
  for at, edit stroke in out[..count] {
    invariant is_cursor(@edges, word, unread)
    invariant @row.rank(position(word, unread)) == 2 * (first + at)
    invariant every done in 0..at { @row.has_stroke(first + done, out[done], clock, margin) }
    invariant lit == @row.lit_in(first + at) and lit <= @width
    invariant lit_ticks == clock.lit_ticks(lit)

    proof stroke_adds_its_dots(@row, first + at)
    on = next_edge(@edges, edit word, edit unread, @row)
    off = next_edge(@edges, edit word, edit unread, @row)
    dark_ticks = clock.dark_ticks(margin + on - lit)
    stroke.on = u32(dark_ticks + lit_ticks)
    lit += off - on
    lit_ticks = clock.lit_ticks(lit)
    stroke.off = u32(dark_ticks + lit_ticks)
  }

  prove every at in 0..count {
    out[0].on <= out[at].on < out[at].off <= @row.tick_of(clock, margin, @width)
  } by {
    edges_are_in_order(@row, clock, margin, 2 * (first + at) + 1)
    edges_never_go_back(@row, clock, margin, 2 * first, 2 * (first + at))
  }

  @word = word
  @unread = unread
  @lit = lit
  @strokes_left -= count
  count
}

// Returns the dot that has the next edge. There has to be one.
inline fn next_edge(edges: [u64], edit word: Size, edit unread: u64, row: ProofOnly<Row>) -> Int {
  spec number = row.rank(position(old word, old unread))

  require word < edges.size
  proved require row.width >= 0, holds_edges(edges, row), is_cursor(edges, word, unread)
  proved require number < row.rank(row.width + 1)
  claim is_cursor(edges, word, unread) and row.rank(position(word, unread)) == number + 1
  claim 0 <= result <= row.width and result == row.edges()[number]

  while unread == 0 {
    invariant is_cursor(edges, word, unread) and row.rank(position(word, unread)) == number
    decreases edges.size - word

    word += 1
    unread = edges[word]
    proof start_of_word(row, word, unread)
  }

  dot = word * 64 + unread.trailing_zeros()
  proof lowest_bit(unread)
  proof clearing_lowest(unread)
  prove row.is_edge(dot)
  proof edge_is_listed(row, dot, row.width + 1)
  unread &= unread - 1
  proof lowest_bit(unread)
  prove every later in dot + 1..position(word, unread) { not row.is_edge(later) } by {
    prove not bit(edges[word], later - 64 * word)
  }

  proof rank_stays(row, dot + 1, position(word, unread))
  dot
}
