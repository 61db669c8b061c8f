// Matrices over the field of two elements, with each row packed into words.
part proofs/bit_matrix

import parallel
import random
import ./tiles { Chunk, chunk_bytes, zero_chunk }

pub const word_bits = 64
pub const chunk_words = chunk_bytes / 8

// A matrix is built on all cores, in parts of this many rows.
const part_rows = 1024

// Column c of a row is bit c % 64 of its word c / 64.
//
// A sieve's rows are nearly all zeros, so only the other words are kept. Row r has the `words` from
// `starts[r]` to `starts[r + 1]`, and `places` says which word of the row each is.
pub type BitMatrix {
  pub readonly column_count: Size,
  starts: List<Size>,
  places: List<u32>,
  words: List<u64>,
}
  // The rows share out all the words, in order, and each word has a place.
  claim @starts.size > 0 and @starts[0] == 0 and @starts[@starts.size - 1] == @words.size
  claim @places.size == @words.size
  claim every row in 0..@starts.size - 1 { rise(@places, @starts[row], @starts[row + 1]) }
  // No word is zero, and none has a bit past the last column.
  claim every at, word in @words { word != 0 and fits(word, @places[at], @column_count) }

// A row that's being built.
pub type Draft { column_count: Size, words: List<u64>, touched: List<u64> }
  claim @words.size == @column_count.ceil_div(word_bits)
  claim @touched.size == @words.size.ceil_div(word_bits)
  claim every place, word in @words { fits(word, place, @column_count) }
  // `touched` has a bit for each word that isn't zero.
  claim every place, word in @words { word == 0 or has_column(@touched, place) }

// There are places from `start` to `end`, and each is above the one before.
spec fn rise(places: [u32], start: Int, end: Int) -> Bool {
  0 <= start <= end <= places.size and every at in start + 1..end { places[at - 1] < places[at] }
}

// The word at this place of a row has no bit past the last column.
pub spec fn fits(word: u64, place: Int, column_count: Int) -> Bool {
  room = column_count - place * word_bits
  room >= word_bits or (room > 0 and word >> room == 0)
}

pub data Summary { row_count: Size, column_count: Size, one_count: Int }

// Says whether a packed row has a bit in this column, for claims to use.
pub spec fn has_column(row: [u64], column: Int) -> Bool {
  0 <= column < row.size * 64 and (row[column / 64] >> (column % 64)) & 1 == 1
}

pub spec fn BitMatrix.entry(self, row: Int, column: Int) -> Bool {
  0 <= row < @starts.size - 1 and @words_have(@starts[row], @starts[row + 1], column)
}

// Says whether the kept words from `start` to `end` add up to a bit in this column.
spec fn BitMatrix.words_have(self, start: Int, end: Int, column: Int) -> Bool {
  if not (0 <= start < end <= min(@words.size, @places.size)) { return false }
  is_in_last = @places[end - 1] == column / 64 and has_column([@words[end - 1]], column % 64)
  @words_have(start, end - 1, column) != is_in_last
}

// Returns a matrix whose rows start as zeros, and are then each set by `draw`.
pub fn BitMatrix.new(
  row_count: Size,
  column_count: Size,
  draw: pure fn(Int, edit Draft),
) -> BitMatrix {
  claim result.row_count() == row_count and result.column_count == column_count

  parts = parallel.filled_by(row_count.ceil_div(part_rows), number => {
    start = number * part_rows
    BitMatrix.drawn(start, min(start + part_rows, row_count), column_count, draw)
  })

  var matrix = BitMatrix.empty(column_count)
  word_count = parts.sum(part => part.words.size)
  matrix.places.reserve_exact(word_count)
  matrix.words.reserve_exact(word_count)
  for number, part in take parts {
    invariant matrix.row_count() == min(number * part_rows, row_count)

    matrix.append(part)
  }

  matrix
}

fn BitMatrix.drawn(
  start: Size,
  end: Size,
  column_count: Size,
  draw: pure fn(Int, edit Draft),
) -> BitMatrix {
  require start <= end
  claim result.row_count() == end - start

  var part = BitMatrix.empty(column_count), draft = Draft(column_count)
  for row in start..end {
    draw(row, edit draft)
    part.push(edit draft)
  }

  part
}

fn BitMatrix.append(edit self, part: BitMatrix) {
  require part.column_count == @column_count
  claim @starts.size == old @starts.size + part.starts.size - 1

  (offset, first_row) = (@words.size, @row_count())
  for row in 1..part.starts.size {
    invariant @starts.size == first_row + row and @starts[..first_row + 1] == old @starts

    @starts.push(offset + part.starts[row])
  }

  @places.extend(part.places)
  @words.extend(part.words)
}

fn BitMatrix.empty(column_count: Size) -> BitMatrix {
  BitMatrix { column_count, starts: [0], places: [], words: [] }
}

// Moves the draft's words into a new last row.
fn BitMatrix.push(edit self, edit draft: Draft) {
  require draft.column_count == @column_count
  claim @starts == old @starts + [@words.size]
  claim (old @words).is_prefix_of(@words) and (old @places).is_prefix_of(@places)
  claim every word in draft.words { word == 0 }
  claim are_moved(@places, @words, old @words.size, old draft.words, draft.words)

  spec start = @words.size
  for at in 0..draft.touched.size {
    var rest = replace(edit draft.touched[at], 0)
    spec var done = 0
    while rest != 0 {
      invariant are_moved(@places, @words, start, old draft.words, draft.words)
      invariant 0 <= done <= word_bits
      invariant @places.size == start or @places[@places.size - 1] < at * word_bits + done
      invariant every k in 0..word_bits {
        has_bit(rest, k) == (k >= done and has_bit((old draft.touched)[at], k))
      }

      invariant every k, word in draft.words { word == 0 or k >= at * word_bits + done }

      proof lowest_bit(rest)
      place = at * word_bits + rest.trailing_zeros()
      spec done = rest.trailing_zeros() + 1
      rest &= rest - 1
      word = replace(edit draft.words[place], 0)
      if word != 0 {
        @places.push(u32(place))
        @words.push(word)
      }
    }
  }

  @starts.push(@words.size)
}

fn Draft.new(column_count: Size) -> Draft {
  word_count = column_count.ceil_div(word_bits)
  touched = List.filled(word_count.ceil_div(word_bits), u64(0))
  Draft { column_count, words: List.filled(word_count, 0), touched }
}

pub fn Draft.flip(edit self, column: Int) {
  require 0 <= column < @column_count
  claim every each in 0..@column_count {
    has_column(@words, each) == (has_column(old @words, each) != (each == column))
  }

  place = column / word_bits
  @words[place] ^= u64(1) << (column % word_bits)
  @touched[place / word_bits] |= u64(1) << (place % word_bits)
}

// Returns a matrix like a sieve's, with `weight` bits scattered in each row. Two that land together
// cancel. As with small primes, column c is hit about in proportion to 1 / (c + 1).
pub fn BitMatrix.random_sparse(size: Size, weight: Size, seed: Int) -> BitMatrix {
  // One generator runs through all the rows, so first find where it is at the start of each.
  var generator = random.new(seed)
  starts = List.filled_by(size, _ => {
    start = copy generator
    for _ in 0..weight { _ = generator.float() }
    start
  })

  BitMatrix(size, size, (row, edit draft) => {
    var rng = copy starts[row]
    for _ in 0..weight {
      // Rounding could carry the power up to size + 1.
      draft.flip(F64(size + 1).pow(rng.float()).to_int_clamped(1, size) - 1)
    }
  })
}

pub fn BitMatrix.row_count(self) -> Size { @starts.size - 1 }

// Calls `visit` with the place and the bits of each of the row's words that isn't zero, in order.
pub inline fn BitMatrix.each_word(self, row: Int, visit: fn(Int, u64)) {
  (start, end) = (@starts[row], @starts[row + 1])
  (places, words) = (@places[start..end], @words[start..end])
  for at, word in words { visit(places[at], word) }
}

// Calls `visit` with each column in which the row has a bit, from the lowest.
pub inline fn BitMatrix.each_column(self, row: Int, visit: fn(Int)) {
  @each_word(row, (place, word) => each_bit(word, bit => visit(place * word_bits + bit)))
}

// Adds a row to one that has all its words.
pub fn BitMatrix.add_row_to(self, edit sum: [u64], row: Int) {
  require 0 <= row < @row_count()

  claim every column in 0..sum.size * word_bits {
    has_column(sum, column) == (has_column(old sum, column) != @entry(row, column))
  }

  (start, end) = (@starts[row], @starts[row + 1])
  for at in start..end {
    invariant every column in 0..sum.size * word_bits {
      has_column(sum, column) == (has_column(old sum, column) != @words_have(start, at, column))
    }

    sum[@places[at]] ^= @words[at]
  }
}

// Adds `word` to the sum for each column in which the row has a bit.
pub fn BitMatrix.add_to_columns(self, row: Int, word: u64, edit sums: [u64]) {
  require 0 <= row < @row_count()

  claim every column, sum in sums {
    sum == if @entry(row, column) { (old sums)[column] ^ word } else { (old sums)[column] }
  }

  (start, end) = (@starts[row], @starts[row + 1])
  for at in start..end {
    invariant every column, sum in sums {
      sum
        == if @words_have(start, at, column) {
          (old sums)[column] ^ word
        } else {
          (old sums)[column]
        }
    }

    add_at_bits(edit sums, @places[at], @words[at], word)
  }
}

inline fn add_at_bits(edit sums: [u64], place: Size, bits: u64, word: u64) {
  claim every column, sum in sums {
    is_hit = column / 64 == place and has_bit(bits, column % 64)
    sum == if is_hit { (old sums)[column] ^ word } else { (old sums)[column] }
  }

  var rest = bits
  while rest != 0 {
    invariant every bit in 0..word_bits { has_bit(bits, bit) or not has_bit(rest, bit) }
    invariant every column, sum in sums {
      is_hit =
        column / 64 == place and has_bit(bits, column % 64) and not has_bit(rest, column % 64)
      sum == if is_hit { (old sums)[column] ^ word } else { (old sums)[column] }
    }

    sums[place * word_bits + rest.trailing_zeros()] ^= word
    rest &= rest - 1
  }
}

// Returns the row's part of a strip. The last strip is padded with zeros.
pub fn BitMatrix.chunk(self, row: Int, strip: Size) -> Chunk {
  claim every k in 0..chunk_words {
    every bit in 0..word_bits {
      has_bit(word_of(result, k), bit) == @entry(row, (strip * chunk_words + k) * word_bits + bit)
    }
  }

  var chunk = zero_chunk, at = @starts[row]
  (first, end) = (strip * chunk_words, @starts[row + 1])
  proof all_rise(@places, at, end)
  if strip > 0 {
    at += @places[at..end].partition_point(place => place < first)
  }

  prove every k in 0..chunk_words { @word_at(@starts[row], at, first + k) == 0 } by {
    missing_word_is_zero(self, @starts[row], at, first + k)
  }

  while at < end and @places[at] < first + chunk_words {
    invariant every k in 0..chunk_words {
      word_of(chunk, k) == @word_at(@starts[row], at, first + k)
    }

    prove every k in 0..chunk_words {
      @word_at(@starts[row], at + 1, first + k)
        == if first + k == @places[at] { @words[at] } else { @word_at(@starts[row], at, first + k) }
    } by {
      one_more_word(self, @starts[row], at, first + k)
    }

    set_word(edit chunk, @places[at] - first, @words[at])
    at += 1
  }

  prove every k in 0..chunk_words {
    every bit in 0..word_bits {
      has_bit(word_of(chunk, k), bit)
        == @words_have(@starts[row], end, (first + k) * word_bits + bit)
    }
  } by {
    word_has_entries(self, @starts[row], at, end, first + k)
  }

  chunk
}

pub spec fn word_of(chunk: Chunk, at: Int) -> u64 {
  opaque

  if 0 <= at < chunk_words { chunk.load_le64(8 * at) } else { 0 }
}

pub inline fn set_word(edit chunk: Chunk, at: Int, word: u64) {
  require 0 <= at < chunk_words
  claim every k in 0..chunk_words {
    word_of(chunk, k) == if k == at { word } else { word_of(old chunk, k) }
  }

  chunk.store_le64(8 * at, word)
}

pub fn BitMatrix.count_ones(self) -> Int { @words.sum(word => word.count_ones()) }

// Adds one row to another, bit by bit and with no carries.
pub simd fn add_row(edit sum: [u64], row: [u64]) {
  require sum.size == row.size

  claim every column in 0..row.size * word_bits {
    has_column(sum, column) == (has_column(old sum, column) != has_column(row, column))
  }

  for at in 0..row.size { sum[at] ^= row[at] }
}

// Calls `visit` with the position of each bit that's set, from the lowest.
pub inline fn each_bit(word: u64, visit: fn(Int)) {
  var rest = word
  while rest != 0 {
    visit(rest.trailing_zeros())
    rest &= rest - 1
  }
}
