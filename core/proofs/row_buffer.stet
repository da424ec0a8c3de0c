// Ties the bits of a RowBuffer to the dots and edges of its row.

part of row_buffer

spec fn bit(word: u64, at: Int) -> Bool { 0 <= at < 64 and ((word >> at) & 1) == 1 }

// Whether the word has the edges of the 64 dots from `first` on.
spec fn has_edges(word: u64, row: Row, first: Int) -> Bool {
  every at in 0..64 { bit(word, at) == row.is_edge(first + at) }
}

spec fn has_dots(word: u64, row: Row, first: Int) -> Bool {
  every at in 0..64 { bit(word, at) == row.is_on(first + at) }
}

spec fn holds_edges(edges: [u64], row: Row) -> Bool {
  edges.size == row.width / 64 + 1 and every at, word in edges { has_edges(word, row, 64 * at) }
}

// Every edge before this dot has been read, and no other.
spec fn position(word: Int, unread: u64) -> Int { 64 * word + unread.trailing_zeros() }

// Whether `unread` is what's left of that word, once its lowest edges have been read.
spec fn is_cursor(edges: [u64], word: Int, unread: u64) -> Bool {
  0 <= word < edges.size
    and every at in unread.trailing_zeros()..64 { bit(unread, at) == bit(edges[word], at) }
}

// Byte 0 is the highest.
spec fn byte_of(word: u64, at: Int) -> u8 {
  require 0 <= at < 8

  u8.wrap(word >> (56 - 8 * at))
}

proof fn reversing(word: u64, at: Int) {
  require 0 <= at < 64
  claim bit(word.reverse_bits(), at) == (((byte_of(word, at / 8) >> (7 - at % 8)) & 1) == 1) by bits
}

proof fn dots_of_bytes(row: Row, word: Int, bytes: u64) {
  require word >= 0,
    every at in 0..8 { byte_of(bytes, at) == (row.bytes.get(8 * word + at) else 0) }
  claim every at in 0..64 {
    row.is_on(64 * word + at) == (64 * word + at < row.width and bit(bytes.reverse_bits(), at))
  } by {
    reversing(bytes, at)
  }
}

proof fn edges_of_dots(row: Row, first: Int, dots: u64, before: u64) {
  require has_dots(dots, row, first), bit(before, 63) == row.is_on(first - 1)
  claim has_edges(edges_of(dots, before), row, first)
}

proof fn count_from(word: u64, row: Row, first: Int, at: Int) {
  require has_edges(word, row, first), first >= 0, 0 <= at < 64
  decreases 64 - at
  claim row.rank(first + at) + (word >> at).count_ones() == row.rank(first + 64)

  if at < 63 { count_from(word, row, first, at + 1) }
}

proof fn lowest_bit(word: u64) {
  claim every at in 0..64 {
    if at < word.trailing_zeros() { not bit(word, at) }
  } by bits

  claim (word == 0) == (word.trailing_zeros() == 64) by bits
  claim word == 0 or bit(word, word.trailing_zeros()) by bits
}

proof fn clearing_lowest(word: u64) {
  require word != 0
  claim (word & (word - 1)).trailing_zeros() > word.trailing_zeros() by bits
  claim every at in 0..64 {
    if at > word.trailing_zeros() { bit(word & (word - 1), at) == bit(word, at) }
  } by bits
}

proof fn start_of_word(row: Row, word: Int, unread: u64) {
  require has_edges(unread, row, 64 * word)
  claim row.rank(position(word, unread)) == row.rank(64 * word)

  rank_stays(row, 64 * word, position(word, unread))
}
