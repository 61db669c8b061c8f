// Finds sets of rows that sum to zero, by pruning and then eliminating.
import ./bit_matrix { BitMatrix, add_row, has_column }
import ./four_russians
import ./pruning
import ./tiles { TableWidth }

// The size of what pruning left, and how much it removed.
pub data Core { row_count: Int, column_count: Int, pruned_rows: Int, round_count: Int }

// The rank and the rows' numbers are those of the original matrix. `available` is how many
// independent dependencies it has.
pub data Solution { rank: Int, available: Int, dependencies: List<List<Int>> }

// These are one or more of the matrix's rows, with none twice, and they have an even number of bits
// in every column.
pub spec fn cancel_out(matrix: BitMatrix, rows: [Int]) -> Bool {
  rows.size > 0
    and every row in rows { 0 <= row < matrix.row_count }
    and every at in 1..rows.size { rows[at - 1] < rows[at] }
    and every column in 0..matrix.column_count {
      rows.count(row => matrix.entry(row, column)) % 2 == 0
    }
}

// Returns at most `wanted` dependencies, and prefers those that use the last rows.
pub fn solve(
  matrix: BitMatrix,
  table_width: TableWidth,
  wanted: Size,
  on_pruned: fn(Core),
) -> Solution {
  claim every rows in result.dependencies { cancel_out(matrix, rows) }

  pruned = pruning.prune(matrix)
  core = Core {
    row_count: pruned.matrix.row_count,
    column_count: pruned.matrix.column_count,
    pruned_rows: matrix.row_count - pruned.matrix.row_count,
    round_count: pruned.round_count,
  }

  on_pruned(core)
  found = four_russians.eliminate(
    core.row_count,
    core.column_count,
    table_width,
    wanted,
    (strip, edit rows) => pruned.matrix.fill_strip(strip, edit rows),
  )
  dependencies = found.dependencies.map(rows => rows.map(row => pruned.origins[row]))
  if not dependencies.all(rows => is_dependency(matrix, rows)) {
    panic("elimination gave rows that don't sum to zero")
  }

  rank = core.pruned_rows + found.rank
  Solution { rank, available: matrix.row_count - rank, dependencies }
}

fn is_dependency(matrix: BitMatrix, rows: [Int]) -> Bool {
  claim if result { cancel_out(matrix, rows) }

  var sum = List.filled(matrix.row_words, u64(0))
  for at, row in rows {
    invariant every column in 0..matrix.column_count {
      has_column(sum, column) == (rows[..at].count(each => matrix.entry(each, column)) % 2 == 1)
    }

    if not 0 <= row < matrix.row_count or (at > 0 and rows[at - 1] >= row) { return false }
    add_row(edit sum, matrix.row(row))
  }

  not rows.is_empty() and sum.all(word => word == 0)
}
