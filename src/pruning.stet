// Shrinks a matrix before it's eliminated.
//
// If a column has a single entry, nothing can cancel it, so its row is in no dependency. Removing
// that row can leave other columns with a single entry, so this goes on in rounds.
import ./bit_matrix { BitMatrix }
import ./pivots { Pivot }

// The rows and columns that are left. Each row that was removed is independent of those that are
// left, so it counts for one in the original's rank. `removed` has them in order, each with the
// column in which it was alone.
pub data Pruned { rows: List<Int>, columns: List<Int>, removed: List<Pivot>, round_count: Int }

// `row_sum` adds up the numbers of the column's rows, so when one is left, it's that row's number.
type Column { entry_count: Int = 0, row_sum: Int = 0 }

// Every column that's left has at least two entries.
pub fn prune(matrix: BitMatrix) -> Pruned {
  var columns = List.filled(matrix.column_count, Column {})
  for row in 0..matrix.row_count() {
    matrix.each_column(row, column => {
      columns[column].entry_count += 1
      columns[column].row_sum += row
    })
  }

  var is_kept = List.filled(matrix.row_count(), true), round_count = 0
  var lone = lone_entries(columns, List.filled_by(columns.size, at => at))
  var removed = List<Pivot>()
  while not lone.is_empty() {
    var thinned = List<Int>()
    for pivot in lone {
      row = pivot.row
      if not is_kept[row] { continue }
      is_kept[row] = false
      removed.push(pivot)
      matrix.each_column(row, column => {
        columns[column].entry_count -= 1
        columns[column].row_sum -= row
        if columns[column].entry_count == 1 { thinned.push(column) }
      })
    }

    lone = lone_entries(columns, thinned)
    round_count += 1
  }

  Pruned {
    rows: positions_where(is_kept, kept => kept),
    columns: positions_where(columns, column => column.entry_count > 0),
    removed,
    round_count,
  }
}

fn lone_entries(columns: [Column], candidates: [Int]) -> List<Pivot> {
  candidates
    .filter(at => columns[at].entry_count == 1)
    .map(at => Pivot { row: u32(columns[at].row_sum), column: u32(at) })
}

fn positions_where<T>(items: [T], is_wanted: fn(T) -> Bool) -> List<Int> {
  List.filled_by(items.size, at => at).filter(at => is_wanted(items[at]))
}
