// Matrices for the other tests to use.
import ./bit_matrix { BitMatrix }

// Reads rows of zeros and ones that are separated by spaces, as in "110 011".
pub fn drawn(drawing: Str) -> BitMatrix {
  rows = drawing.words().list()
  var matrix = BitMatrix(rows.size, rows[0].size)
  for row, digits in rows {
    for column, digit in digits.bytes {
      if digit == '1' { matrix.flip(row, column) }
    }
  }

  matrix
}
