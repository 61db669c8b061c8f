// Matrices over the field of two elements, with each row packed into words.
import random
import ./tiles { Chunk, chunk_bytes, zero_chunk }

pub const word_bits = 64

// Column c of a row is bit c % 64 of its word c / 64. The bits past the last column are zero.
pub type BitMatrix {
  pub readonly row_count: Size,
  pub readonly column_count: Size,
  pub readonly row_words: Size,
  words: List<u64>,
}
  claim @row_words == @column_count.ceil_div(word_bits) and @words.size == @row_count * @row_words

// Says whether a packed row has a bit in this column, for claims to use.
pub spec fn has_column(row: [u64], column: Int) -> Bool {
  0 <= column < row.size * 64 and (row[column / 64] >> (column % 64)) & 1 == 1
}

pub spec fn BitMatrix.entry(self, row: Int, column: Int) -> Bool {
  0 <= row < @row_count and has_column(@words[row * @row_words..(row + 1) * @row_words], column)
}

pub data Summary { row_count: Size, column_count: Size, one_count: Int }

// Returns a matrix of zeros.
pub fn BitMatrix.new(row_count: Size, column_count: Size) -> BitMatrix {
  row_words = column_count.ceil_div(word_bits)
  BitMatrix { row_count, column_count, row_words, words: List.filled(row_count * row_words, 0) }
}

// Returns a matrix in which every bit is a coin toss.
pub fn BitMatrix.random_dense(row_count: Size, column_count: Size, seed: Int) -> BitMatrix {
  var matrix = BitMatrix(row_count, column_count), rng = random.new(seed)
  spare_bits = matrix.row_words * word_bits - column_count
  for row in 0..row_count {
    for at in 0..matrix.row_words {
      unused = if at == matrix.row_words - 1 { spare_bits } else { 0 }
      matrix.words[row * matrix.row_words + at] = rng.next() >> unused
    }
  }

  matrix
}

// Returns a matrix like a sieve's, with `weight` bits scattered in each row. Two that land together
// cancel. As with small primes, column c is hit about in proportion to 1 / (c + 1).
pub fn BitMatrix.random_sparse(size: Size, weight: Size, seed: Int) -> BitMatrix {
  var matrix = BitMatrix(size, size), rng = random.new(seed)
  for row in 0..size {
    for _ in 0..weight {
      // Rounding could carry the power up to size + 1.
      matrix.flip(row, F64(size + 1).pow(rng.float()).to_int_clamped(1, size) - 1)
    }
  }

  matrix
}

pub fn BitMatrix.row(self, row: Int) -> [u64] { @words[row * @row_words..(row + 1) * @row_words] }

pub fn BitMatrix.has(self, row: Int, column: Int) -> Bool {
  require 0 <= column < @column_count

  (@row(row)[column / word_bits] >> (column % word_bits)) & 1 == 1
}

pub fn BitMatrix.flip(edit self, row: Int, column: Int) {
  require 0 <= row < @row_count, 0 <= column < @column_count

  @words[row * @row_words + column / word_bits] ^= u64(1) << (column % word_bits)
}

// Calls `visit` with each column in which the row has a bit, from the lowest.
pub inline fn BitMatrix.each_column(self, row: Int, visit: fn(Int)) {
  for at, word in @row(row) { each_bit(word, bit => visit(at * word_bits + bit)) }
}

// Returns the matrix that has just these rows and columns, in this order. The rows can't have a bit
// in any other column.
pub fn BitMatrix.restricted(self, rows: [Int], columns: [Int]) -> BitMatrix {
  var places = List<Int?>.filled(@column_count, none)
  for place, column in columns { places[column] = place }

  var smaller = BitMatrix(rows.size, columns.size)
  for place, row in rows {
    @each_column(row, column => {
      smaller.flip(place, places[column] else panic("a column that's in use was dropped"))
    })
  }

  smaller
}

// Sets each row's chunk of a strip. The last is padded with zeros.
pub fn BitMatrix.fill_strip(self, strip: Size, edit chunks: [Chunk]) {
  for row, edit chunk in chunks {
    chunk = zero_chunk
    for at, word in @row(row).chunk_up_to(strip, chunk_bytes / 8) { chunk.store_le64(8 * at, word) }
  }
}

pub fn BitMatrix.count_ones(self) -> Int { @words.sum(word => word.count_ones()) }

pub fn BitMatrix.summary(self) -> Summary {
  Summary { row_count: @row_count, column_count: @column_count, one_count: @count_ones() }
}

// Adds one row to another, bit by bit and with no carries.
pub simd fn add_row(edit sum: [u64], row: [u64]) {
  require sum.size == row.size

  claim every column in 0..row.size * word_bits {
    has_column(sum, column) == (has_column(old sum, column) != has_column(row, column))
  }

  for at in 0..row.size { sum[at] ^= row[at] }
}

// Calls `visit` with the position of each bit that's set, from the lowest.
pub inline fn each_bit(word: u64, visit: fn(Int)) {
  var rest = word
  while rest != 0 {
    visit(rest.trailing_zeros())
    rest &= rest - 1
  }
}
