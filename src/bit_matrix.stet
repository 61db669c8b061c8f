// Matrices over the field of two elements, with each row packed into words.
import parallel
import random
import ./tiles { Chunk, chunk_bytes, zero_chunk }

pub const word_bits = 64
pub const chunk_words = chunk_bytes / 8

// A matrix is built on all cores, in parts of this many rows.
const part_rows = 1024

// Column c of a row is bit c % 64 of its word c / 64. The bits past the last column are zero.
//
// A sieve's rows are nearly all zeros, so only the other words are kept. Row r has the `words` from
// `starts[r]` to `starts[r + 1]`, and `places` says which word of the row each is, in rising order.
pub type BitMatrix {
  pub readonly column_count: Size,
  starts: List<Size>,
  places: List<u32>,
  words: List<u64>,
}

// A row that's being built. `touched` has a bit for each word that may not be zero.
pub type Draft { column_count: Size, words: List<u64>, touched: List<u64> }

pub data Summary { row_count: Size, column_count: Size, one_count: Int }

// Says whether a packed row has a bit in this column, for claims to use.
pub spec fn has_column(row: [u64], column: Int) -> Bool {
  0 <= column < row.size * 64 and (row[column / 64] >> (column % 64)) & 1 == 1
}

pub spec fn BitMatrix.entry(self, row: Int, column: Int) -> Bool {
  0 <= row < @starts.size - 1 and @words_have(@starts[row], @starts[row + 1], column)
}

// Says whether the kept words from `start` to `end` add up to a bit in this column.
spec fn BitMatrix.words_have(self, start: Int, end: Int, column: Int) -> Bool {
  if not (0 <= start < end <= min(@words.size, @places.size)) { return false }
  is_in_last = @places[end - 1] == column / 64 and has_column([@words[end - 1]], column % 64)
  @words_have(start, end - 1, column) != is_in_last
}

// Returns a matrix whose rows start as zeros, and are then each set by `draw`.
pub fn BitMatrix.new(
  row_count: Size,
  column_count: Size,
  draw: pure fn(Int, edit Draft),
) -> BitMatrix {
  parts = parallel.filled_by(row_count.ceil_div(part_rows), number => {
    var part = BitMatrix.empty(column_count), draft = Draft(column_count)
    for row in number * part_rows..min((number + 1) * part_rows, row_count) {
      draw(row, edit draft)
      part.push(edit draft)
    }

    part
  })

  var matrix = BitMatrix.empty(column_count)
  word_count = parts.sum(part => part.words.size)
  matrix.places.reserve_exact(word_count)
  matrix.words.reserve_exact(word_count)
  for part in take parts {
    for end in part.starts[1..] { matrix.starts.push(matrix.words.size + end) }
    matrix.places.extend(part.places)
    matrix.words.extend(part.words)
  }

  matrix
}

fn BitMatrix.empty(column_count: Size) -> BitMatrix {
  BitMatrix { column_count, starts: [0], places: [], words: [] }
}

// Leaves the draft as zeros again.
fn BitMatrix.push(edit self, edit draft: Draft) {
  for at in 0..draft.touched.size {
    each_bit(replace(edit draft.touched[at], 0), bit => {
      place = at * word_bits + bit
      word = replace(edit draft.words[place], 0)
      if word != 0 {
        @places.push(u32(place))
        @words.push(word)
      }
    })
  }

  @starts.push(@words.size)
}

fn Draft.new(column_count: Size) -> Draft {
  word_count = column_count.ceil_div(word_bits)
  touched = List.filled(word_count.ceil_div(word_bits), u64(0))
  Draft { column_count, words: List.filled(word_count, 0), touched }
}

pub fn Draft.flip(edit self, column: Int) {
  require 0 <= column < @column_count

  place = column / word_bits
  @words[place] ^= u64(1) << (column % word_bits)
  @touched[place / word_bits] |= u64(1) << (place % word_bits)
}

// Returns a matrix like a sieve's, with `weight` bits scattered in each row. Two that land together
// cancel. As with small primes, column c is hit about in proportion to 1 / (c + 1).
pub fn BitMatrix.random_sparse(size: Size, weight: Size, seed: Int) -> BitMatrix {
  // One generator runs through all the rows, so first find where it is at the start of each.
  var generator = random.new(seed)
  starts = List.filled_by(size, _ => {
    start = copy generator
    for _ in 0..weight { _ = generator.float() }
    start
  })

  BitMatrix(size, size, (row, edit draft) => {
    var rng = copy starts[row]
    for _ in 0..weight {
      // Rounding could carry the power up to size + 1.
      draft.flip(F64(size + 1).pow(rng.float()).to_int_clamped(1, size) - 1)
    }
  })
}

pub fn BitMatrix.row_count(self) -> Size { @starts.size - 1 }

// Calls `visit` with the place and the bits of each of the row's words that isn't zero, in order.
pub inline fn BitMatrix.each_word(self, row: Int, visit: fn(Int, u64)) {
  (start, end) = (@starts[row], @starts[row + 1])
  (places, words) = (@places[start..end], @words[start..end])
  for at, word in words { visit(places[at], word) }
}

// Calls `visit` with each column in which the row has a bit, from the lowest.
pub inline fn BitMatrix.each_column(self, row: Int, visit: fn(Int)) {
  @each_word(row, (place, word) => each_bit(word, bit => visit(place * word_bits + bit)))
}

// Adds a row to one that has all its words.
pub fn BitMatrix.add_row_to(self, edit sum: [u64], row: Int) {
  require 0 <= row < @row_count()

  claim every column in 0..sum.size * word_bits {
    has_column(sum, column) == (has_column(old sum, column) != @entry(row, column))
  }

  (start, end) = (@starts[row], @starts[row + 1])
  for at in start..end {
    invariant every column in 0..sum.size * word_bits {
      has_column(sum, column) == (has_column(old sum, column) != @words_have(start, at, column))
    }

    sum[@places[at]] ^= @words[at]
  }
}

// Returns the row's part of a strip. The last strip is padded with zeros.
pub fn BitMatrix.chunk(self, row: Int, strip: Size) -> Chunk {
  var chunk = zero_chunk, at = @starts[row]
  (first, end) = (strip * chunk_words, @starts[row + 1])
  if strip > 0 {
    at += @places[at..end].partition_point(place => place < first)
  }

  while at < end and @places[at] < first + chunk_words {
    chunk.store_le64(8 * (@places[at] - first), @words[at])
    at += 1
  }

  chunk
}

pub fn BitMatrix.count_ones(self) -> Int { @words.sum(word => word.count_ones()) }

// Adds one row to another, bit by bit and with no carries.
pub simd fn add_row(edit sum: [u64], row: [u64]) {
  require sum.size == row.size

  claim every column in 0..row.size * word_bits {
    has_column(sum, column) == (has_column(old sum, column) != has_column(row, column))
  }

  for at in 0..row.size { sum[at] ^= row[at] }
}

// Calls `visit` with the position of each bit that's set, from the lowest.
pub inline fn each_bit(word: u64, visit: fn(Int)) {
  var rest = word
  while rest != 0 {
    visit(rest.trailing_zeros())
    rest &= rest - 1
  }
}
