// Matrices for the other tests to use.
import random
import ./bit_matrix { BitMatrix }
import ./coin_matrix { CoinMatrix }
import ./matrix { Matrix }
import ./plain_elimination

// Reads rows of zeros and ones that are separated by spaces, as in "110 011".
pub fn drawn(drawing: Str) -> BitMatrix {
  rows = drawing.words().list()
  BitMatrix(rows.size, rows[0].size, (row, edit draft) => {
    for column, digit in rows[row].bytes {
      if digit == '1' { draft.flip(column) }
    }
  })
}

pub fn dense(row_count: Size, column_count: Size, seed: Int) -> BitMatrix {
  CoinMatrix(row_count, column_count, seed).packed()
}

pub fn columns_of(matrix: BitMatrix, row: Int) -> List<Int> {
  var columns = List<Int>()
  matrix.each_column(row, column => columns.push(column))
  columns
}

// Returns a matrix with about this many bits in each row. A few bits leave empty rows and columns,
// repeated rows, and columns with no pivot.
pub fn scattered(row_count: Size, column_count: Size, weight: Size, seed: Int) -> BitMatrix {
  BitMatrix(row_count, column_count, (row, edit draft) => {
    if column_count == 0 { return }
    var rng = random.stream(seed, row)
    for _ in 0..weight { draft.flip(rng.below(column_count)) }
  })
}

// Says whether these are independent sets of the matrix's rows, each of which sums to zero.
pub fn are_dependencies(matrix: Matrix, sets: [List<u32>]) -> Bool {
  words = List.filled_by(matrix.row_count(), row => matrix.row(row))
  for rows in sets {
    var sum = matrix.zero_row()
    for row in rows {
      for at, word in words[row] { sum[at] ^= word }
    }

    if sum.any(word => word != 0) or Set.of(rows).size != rows.size { return false }
  }

  members = BitMatrix(sets.size, matrix.row_count(), (number, edit draft) => {
    for row in sets[number] { draft.flip(row) }
  })

  plain_elimination.rank(:packed(members)) == sets.size
}
