// A matrix of either kind, for the code that only reads its rows.
import ./bit_matrix { BitMatrix, Summary, add_row, has_column, word_bits }
import ./coin_matrix { CoinMatrix }

pub type Matrix = packed(BitMatrix) | tossed(CoinMatrix)

pub fn Matrix.row_count(self) -> Size {
  match self {
    :packed(matrix) => matrix.row_count()
    :tossed(matrix) => matrix.row_count()
  }
}

pub fn Matrix.column_count(self) -> Size {
  match self {
    :packed(matrix) => matrix.column_count
    :tossed(matrix) => matrix.column_count
  }
}

pub fn Matrix.summary(self) -> Summary {
  one_count = match self {
    :packed(matrix) => matrix.count_ones()
    :tossed(matrix) => matrix.one_count
  }

  Summary { row_count: @row_count(), column_count: @column_count(), one_count }
}

pub fn Matrix.zero_row(self) -> List<u64> { List.filled(@column_count().ceil_div(word_bits), 0) }

// Returns all of a row's words, including the zeros.
pub fn Matrix.row(self, row: Int) -> List<u64> {
  var words = @zero_row()
  @add_row_to(edit words, row)
  words
}

pub fn Matrix.add_row_to(self, edit sum: [u64], row: Int) {
  require 0 <= row < @row_count()

  claim every column in 0..sum.size * word_bits {
    has_column(sum, column) == (has_column(old sum, column) != @entry(row, column))
  }

  match self {
    :packed(matrix) => matrix.add_row_to(edit sum, row)
    :tossed(matrix) => add_row(edit sum, matrix.row(row))
  }
}

pub spec fn Matrix.entry(self, row: Int, column: Int) -> Bool {
  match self {
    :packed(matrix) => matrix.entry(row, column)
    :tossed(matrix) =>
      column >= 0 and has_bit(matrix.word(row, column / word_bits), column % word_bits)
  }
}
