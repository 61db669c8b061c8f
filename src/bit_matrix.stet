// Matrices over the field of two elements, with each row packed into words.
import random

pub const word_bits = 64

// Column c of a row is bit c % 64 of its word c / 64. The bits past the last column are zero.
pub type BitMatrix {
  pub readonly row_count: Size,
  pub readonly column_count: Size,
  pub readonly row_words: Size,
  words: List<u64>,
}

// Returns a matrix of zeros.
pub fn BitMatrix.new(row_count: Size, column_count: Size) -> BitMatrix {
  row_words = column_count.ceil_div(word_bits)
  BitMatrix { row_count, column_count, row_words, words: List.filled(row_count * row_words, 0) }
}

// Returns a matrix in which every bit is a coin toss.
pub fn BitMatrix.random_dense(row_count: Size, column_count: Size, seed: Int) -> BitMatrix {
  var matrix = BitMatrix(row_count, column_count), rng = random.new(seed)
  spare_bits = matrix.row_words * word_bits - column_count
  for row in 0..row_count {
    for at in 0..matrix.row_words {
      unused = if at == matrix.row_words - 1 { spare_bits } else { 0 }
      matrix.words[row * matrix.row_words + at] = rng.next() >> unused
    }
  }

  matrix
}

pub fn BitMatrix.row(self, row: Int) -> [u64] { @words[row * @row_words..(row + 1) * @row_words] }

pub fn BitMatrix.has(self, row: Int, column: Int) -> Bool {
  require 0 <= column < @column_count

  (@row(row)[column / word_bits] >> (column % word_bits)) & 1 == 1
}

pub fn BitMatrix.flip(edit self, row: Int, column: Int) {
  require 0 <= row < @row_count, 0 <= column < @column_count

  @words[row * @row_words + column / word_bits] ^= u64(1) << (column % word_bits)
}

pub fn BitMatrix.count_ones(self) -> Int { @words.sum(word => word.count_ones()) }

// Adds one row to another, bit by bit and with no carries.
pub simd fn add_row(edit sum: [u64], row: [u64]) {
  require sum.size == row.size

  for at in 0..row.size { sum[at] ^= row[at] }
}

// Calls `visit` with the position of each bit that's set, from the lowest.
pub inline fn each_bit(word: u64, visit: fn(Int)) {
  var rest = word
  while rest != 0 {
    visit(rest.trailing_zeros())
    rest &= rest - 1
  }
}
