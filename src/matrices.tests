// Matrices for the other tests to use.
import random
import ./bit_matrix { BitMatrix }
import ./plain_elimination

// Reads rows of zeros and ones that are separated by spaces, as in "110 011".
pub fn drawn(drawing: Str) -> BitMatrix {
  rows = drawing.words().list()
  var matrix = BitMatrix(rows.size, rows[0].size)
  for row, digits in rows {
    for column, digit in digits.bytes {
      if digit == '1' { matrix.flip(row, column) }
    }
  }

  matrix
}

// Returns a matrix with about this many bits in each row. A few bits leave empty rows and columns,
// repeated rows, and columns with no pivot.
pub fn scattered(row_count: Size, column_count: Size, weight: Size, seed: Int) -> BitMatrix {
  var matrix = BitMatrix(row_count, column_count), rng = random.new(seed)
  if column_count == 0 { return matrix }
  for row in 0..row_count {
    for _ in 0..weight { matrix.flip(row, rng.below(column_count)) }
  }

  matrix
}

// Says whether these are independent sets of the matrix's rows, each of which sums to zero.
pub fn are_dependencies(matrix: BitMatrix, sets: [List<Int>]) -> Bool {
  var members = BitMatrix(sets.size, matrix.row_count)
  for number, rows in sets {
    var sum = List.filled(matrix.row_words, u64(0))
    for row in rows {
      members.flip(number, row)
      for at, word in matrix.row(row) { sum[at] ^= word }
    }

    if sum.any(word => word != 0) or Set.of(rows).size != rows.size { return false }
  }

  plain_elimination.rank(members) == sets.size
}
