// Shrinks a matrix before it's eliminated.
//
// If a column has a single entry, nothing can cancel it, so its row is in no dependency. Removing
// that row can leave other columns with a single entry, so this goes on in rounds.
import ./bit_matrix { BitMatrix }

// The rows and columns that are left. Each row that was removed is independent of those that are
// left, so it counts for one in the original's rank.
pub data Pruned { rows: List<Int>, columns: List<Int>, round_count: Int }

// `row_sum` adds up the numbers of the column's rows, so when one is left, it's that row's number.
type Column { entry_count: Int = 0, row_sum: Int = 0 }

// Every column that's left has at least two entries.
pub fn prune(matrix: BitMatrix) -> Pruned {
  var columns = List.filled(matrix.column_count, Column {})
  for row in 0..matrix.row_count() {
    matrix.each_column(row, column => {
      columns[column].entry_count += 1
      columns[column].row_sum += row
    })
  }

  var is_kept = List.filled(matrix.row_count(), true), round_count = 0
  var lone_rows = columns.filter(column => column.entry_count == 1).map(column => column.row_sum)
  while not lone_rows.is_empty() {
    var thinned = List<Int>()
    for row in lone_rows {
      if not is_kept[row] { continue }
      is_kept[row] = false
      matrix.each_column(row, column => {
        columns[column].entry_count -= 1
        columns[column].row_sum -= row
        if columns[column].entry_count == 1 { thinned.push(column) }
      })
    }

    thinned.retain(column => columns[column].entry_count == 1)
    lone_rows = thinned.map(column => columns[column].row_sum)
    round_count += 1
  }

  Pruned {
    rows: positions_where(is_kept, kept => kept),
    columns: positions_where(columns, column => column.entry_count > 0),
    round_count,
  }
}

fn positions_where<T>(items: [T], is_wanted: fn(T) -> Bool) -> List<Int> {
  List.filled_by(items.size, at => at).filter(at => is_wanted(items[at]))
}
