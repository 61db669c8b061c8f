// Gaussian elimination, one column at a time. It's what the fast elimination is compared with.
import ./bit_matrix { add_row, word_bits }
import ./matrix { Matrix }

pub fn rank(matrix: Matrix) -> Int {
  var rows = List.filled_by(matrix.row_count(), row => matrix.row(row)), pivot_count = 0
  for column in 0..matrix.column_count() {
    word = column / word_bits
    bit = u64(1) << (column % word_bits)
    found = rows[pivot_count..].find_where(row => row[word] & bit != 0) else continue
    rows.swap(pivot_count, pivot_count + found)

    // These rows are already zero in the words before this one.
    pivot = rows[pivot_count][word..].list()
    pivot_count += 1
    for edit row in rows[pivot_count..] {
      if row[word] & bit != 0 { add_row(edit row[word..], pivot) }
    }
  }

  pivot_count
}
