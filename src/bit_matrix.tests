test "a flip changes one bit, on either side of a word's edge" {
  column = each(0, 63, 64, 129)
  var matrix = BitMatrix(3, 130)
  matrix.flip(1, column)
  expect matrix.has(1, column) and matrix.count_ones() == 1
  matrix.flip(1, column)
  expect matrix.count_ones() == 0
}

test "a dense matrix uses every column, and no bit past the last" {
  column_count = each(1, 63, 64, 65, 128)
  matrix = BitMatrix.random_dense(40, column_count, 1)
  counts = List.filled_by(column_count, column => {
    List.filled_by(40, row => matrix.has(row, column)).count(is_set => is_set)
  })

  expect counts.all(count => 0 < count < 40) and counts.sum() == matrix.count_ones()
}
