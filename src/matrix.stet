// A matrix of either kind, for the code that only reads its rows.
import ./bit_matrix { BitMatrix, Summary, add_row, word_bits }
import ./coin_matrix { CoinMatrix }

pub type Matrix = packed(BitMatrix) | tossed(CoinMatrix)

pub fn Matrix.row_count(self) -> Size {
  match self {
    :packed(matrix) => matrix.row_count()
    :tossed(matrix) => matrix.row_count()
  }
}

pub fn Matrix.column_count(self) -> Size {
  match self {
    :packed(matrix) => matrix.column_count
    :tossed(matrix) => matrix.column_count
  }
}

pub fn Matrix.summary(self) -> Summary {
  one_count = match self {
    :packed(matrix) => matrix.count_ones()
    :tossed(matrix) => matrix.one_count
  }

  Summary { row_count: @row_count(), column_count: @column_count(), one_count }
}

pub fn Matrix.zero_row(self) -> List<u64> { List.filled(@column_count().ceil_div(word_bits), 0) }

// Returns all of a row's words, including the zeros.
pub fn Matrix.row(self, row: Int) -> List<u64> {
  var words = @zero_row()
  @add_row_to(edit words, row)
  words
}

pub fn Matrix.add_row_to(self, edit sum: [u64], row: Int) {
  match self {
    :packed(matrix) => matrix.each_word(row, (place, word) => { sum[place] ^= word })
    :tossed(matrix) => add_row(edit sum, matrix.row(row))
  }
}

// This is slow, and is for claims and tests.
pub fn Matrix.entry(self, row: Int, column: Int) -> Bool {
  0 <= row < @row_count()
    and 0 <= column < @column_count()
    and (@row(row)[column / word_bits] >> (column % word_bits)) & 1 == 1
}
