import ./matrices { columns_of, drawn, scattered }

test "a chain unravels a row at a time, and a cycle stays" {
  pruned = prune(drawn("1100000 0000110 0110000 0000011 0010100 0000101"))
  removed = List.filled_by(3, at => Pivot { row: u32(2 * at), column: u32(at) })
  expect pruned == Pruned { rows: [1, 3, 5], columns: [4, 5, 6], removed, round_count: 3 }
}

test "a row that's alone in two columns is removed once" {
  pruned = prune(drawn("111 001 001"))
  removed: List<Pivot> = [Pivot { row: 0, column: 0 }]
  expect pruned == Pruned { rows: [1, 2], columns: [2], removed, round_count: 1 }
}

fn rows_with(matrix: BitMatrix, rows: [Int], column: Int) -> List<Int> {
  rows.filter(row => columns_of(matrix, row).has(column))
}

test "it agrees with removing one row at a time" (row_count: u8, column_count: u8, seed: Int) {
  matrix = scattered(row_count % 80, column_count % 80, 3, seed)
  all_columns = List.filled_by(matrix.column_count, column => column)
  var rows = List.filled_by(matrix.row_count(), row => row)
  while all_columns.find_where(column => rows_with(matrix, rows, column).size == 1) is some(lone) {
    rows.retain(row => not columns_of(matrix, row).has(lone))
  }

  columns = all_columns.filter(column => rows_with(matrix, rows, column).size > 0)
  pruned = prune(matrix)
  expect pruned.rows == rows and pruned.columns == columns
}
