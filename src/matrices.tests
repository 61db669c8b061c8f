// Matrices for the other tests to use.
import random
import ./bit_matrix { BitMatrix, add_row, word_bits }
import ./coin_matrix { CoinMatrix }
import ./matrix { Matrix }

// Reads rows of zeros and ones that are separated by spaces, as in "110 011".
pub fn drawn(drawing: Str) -> BitMatrix {
  rows = drawing.words().list()
  BitMatrix(rows.size, rows[0].size, (row, edit draft) => {
    for column, digit in rows[row].bytes {
      if digit == '1' { draft.flip(column) }
    }
  })
}

pub fn dense(row_count: Size, column_count: Size, seed: Int) -> BitMatrix {
  CoinMatrix(row_count, column_count, seed).packed()
}

pub fn columns_of(matrix: BitMatrix, row: Int) -> List<Int> {
  var columns = List<Int>()
  matrix.each_column(row, column => columns.push(column))
  columns
}

// Returns a matrix with about this many bits in each row. A few bits leave empty rows and columns,
// repeated rows, and columns with no pivot.
pub fn scattered(row_count: Size, column_count: Size, weight: Size, seed: Int) -> BitMatrix {
  BitMatrix(row_count, column_count, (row, edit draft) => {
    if column_count == 0 { return }
    var rng = random.stream(seed, row)
    for _ in 0..weight { draft.flip(rng.below(column_count)) }
  })
}

// Says whether these are independent sets of the matrix's rows, each of which sums to zero.
pub fn are_dependencies(matrix: Matrix, sets: [List<u32>]) -> Bool {
  words = List.filled_by(matrix.row_count(), row => matrix.row(row))
  for rows in sets {
    var sum = matrix.zero_row()
    for row in rows {
      for at, word in words[row] { sum[at] ^= word }
    }

    if sum.any(word => word != 0) or Set.of(rows).size != rows.size { return false }
  }

  members = BitMatrix(sets.size, matrix.row_count(), (number, edit draft) => {
    for row in sets[number] { draft.flip(row) }
  })

  model_rank(:packed(members)) == sets.size
}

// Gaussian elimination, one column at a time. It's the model for both of the program's methods.
pub fn model_rank(matrix: Matrix) -> Int {
  var rows = List.filled_by(matrix.row_count(), row => matrix.row(row)), pivot_count = 0
  for column in 0..matrix.column_count() {
    word = column / word_bits
    bit = u64(1) << (column % word_bits)
    found = rows[pivot_count..].find_where(row => row[word] & bit != 0) else continue
    rows.swap(pivot_count, pivot_count + found)

    // These rows are already zero in the words before this one.
    pivot = rows[pivot_count][word..].list()
    pivot_count += 1
    for edit row in rows[pivot_count..] {
      if row[word] & bit != 0 { add_row(edit row[word..], pivot) }
    }
  }

  pivot_count
}
