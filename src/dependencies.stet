// Finds sets of rows that sum to zero, by pruning, merging and then eliminating.
import parallel
import ./bit_matrix { BitMatrix, has_column }
import ./coin_matrix { CoinMatrix }
import ./four_russians { Elimination }
import ./matrix { Matrix }
import ./merging
import ./pruning
import ./rank_check
import ./tiles { TableWidth }

// The size of what pruning left, and how much it removed.
pub data PruningSummary { row_count: Int, column_count: Int, pruned_rows: Int, round_count: Int }

// The rank and the rows' numbers are those of the original matrix. `available` is how many
// independent dependencies it has.
pub data Solution { rank: Int, available: Int, dependencies: List<List<u32>> }

// These are one or more of the matrix's rows, with none twice, and they have an even number of bits
// in every column.
pub spec fn cancel_out(matrix: Matrix, rows: [u32]) -> Bool {
  rows.size > 0
    and every row in rows { row < matrix.row_count() }
    and every at in 1..rows.size { rows[at - 1] < rows[at] }
    and every column in 0..matrix.column_count() {
      rows.count(row => matrix.entry(row, column)) % 2 == 0
    }
}

// Each set has a row that no other has, so none is a sum of others.
pub spec fn are_independent(sets: [List<u32>]) -> Bool {
  every at, rows in sets {
    any row in rows {
      every other in 0..sets.size { other == at or not sets[other].has(row) }
    }
  }
}

// Returns at most `wanted` dependencies, and prefers those that use the last rows. If `on_pruned`
// fails, nothing is eliminated.
pub fn solve<E>(
  matrix: Matrix,
  table_width: TableWidth,
  wanted: Size,
  on_pruned: fn(PruningSummary) fails E,
) -> Solution {
  claim if succeeds {
    every rows in result.dependencies { cancel_out(matrix, rows) }
  }

  claim if succeeds { are_independent(result.dependencies) }
  claim if succeeds { result.dependencies.size == min(wanted, result.available) }

  // The rank is one that passed its check, on the original matrix and its own targets.
  claim if succeeds {
    any rank_check.passes(checked, given, counted, _) returned true {
      checked == matrix and given == rank_check.targets_for(matrix) and counted.size == result.rank
    }
  }

  claim if succeeds { result.available == matrix.row_count() - result.rank }

  targets = rank_check.targets_for(matrix)
  found = eliminate(matrix, targets, table_width, wanted, on_pruned)
  if not rank_check.passes(matrix, targets, found.pivots, found.picks) {
    panic("elimination gave a rank that its pivots don't show")
  }

  if not parallel
      .map(found.dependencies, rows => is_dependency(matrix, rows))
      .all(is_right => is_right) {
    panic("elimination gave rows that don't sum to zero")
  }

  rank = found.pivots.size
  available = matrix.row_count() - rank
  if found.dependencies.size != min(wanted, available) { panic("a dependency was lost") }
  if not have_own_rows(found.dependencies, matrix.row_count()) {
    panic("the dependencies aren't independent")
  }

  Solution { rank, available, dependencies: found.dependencies }
}

fn eliminate<E>(
  matrix: Matrix,
  targets: [u64],
  table_width: TableWidth,
  wanted: Size,
  on_pruned: fn(PruningSummary) fails E,
) -> Elimination {
  match matrix {
    :packed(packed) => solve_packed(packed, targets, table_width, wanted, on_pruned)
    :tossed(tossed) if tossed.has_every_column_twice() => {
      solve_unpruned(tossed, targets, table_width, wanted, on_pruned)
    }
    :tossed(tossed) => solve_packed(tossed.packed(), targets, table_width, wanted, on_pruned)
  }
}

fn solve_packed<E>(
  matrix: BitMatrix,
  targets: [u64],
  table_width: TableWidth,
  wanted: Size,
  on_pruned: fn(PruningSummary) fails E,
) -> Elimination {
  pruned = pruning.prune(matrix)
  on_pruned(PruningSummary {
    row_count: pruned.rows.size,
    column_count: pruned.columns.size,
    pruned_rows: pruned.removed.size,
    round_count: pruned.round_count,
  })

  merged = merging.merge(matrix, pruned.rows)
  var found = pruned.removed + List.filled_by(merged.pivot_count, at => merged.pivot(at)).reversed()
  var rest = copy targets, picks = List.filled(matrix.row_count(), u64(0))
  for pivot in found { pivot.settle(matrix, edit rest, edit picks) }

  var strips = merged.core_strips(matrix)
  core = four_russians.eliminate(
    merged.core_row_count(),
    List.filled_by(merged.core_column_count(matrix), at => rest[merged.original_column(at)]),
    table_width,
    wanted,
    (strip, edit chunks) => { chunks.copy_from(strips[strip].take()) },
  )

  for pivot in core.pivots { found.push(merged.original_pivot(pivot)) }
  for row, word in merged.members(matrix, core.picks) { picks[row] ^= word }
  Elimination { pivots: found, dependencies: merged.expanded(matrix, core.dependencies), picks }
}

// This is for a matrix that pruning would leave as it is.
fn solve_unpruned<E>(
  matrix: CoinMatrix,
  targets: [u64],
  table_width: TableWidth,
  wanted: Size,
  on_pruned: fn(PruningSummary) fails E,
) -> Elimination {
  (row_count, column_count) = (matrix.row_count(), matrix.column_count)
  on_pruned(PruningSummary { row_count, column_count, pruned_rows: 0, round_count: 0 })
  var reader = matrix.reader()
  four_russians.eliminate(
    row_count,
    targets,
    table_width,
    wanted,
    (strip, edit chunks) => reader.read(strip, edit chunks),
  )
}

fn is_dependency(matrix: Matrix, rows: [u32]) -> Bool {
  claim if result { cancel_out(matrix, rows) }

  var sum = matrix.zero_row()
  for at, row in rows {
    invariant every column in 0..matrix.column_count() {
      has_column(sum, column) == (rows[..at].count(each => matrix.entry(each, column)) % 2 == 1)
    }

    if row >= matrix.row_count() or (at > 0 and rows[at - 1] >= row) { return false }
    matrix.add_row_to(edit sum, row)
  }

  not rows.is_empty() and sum.all(word => word == 0)
}

fn have_own_rows(sets: [List<u32>], row_count: Size) -> Bool {
  claim if result { are_independent(sets) }

  (nobody, several) = (-1, -2)
  var owners = List.filled(row_count, nobody)
  for at, rows in sets {
    invariant every done in 0..at {
      every row in sets[done] {
        row < row_count and (owners[row] == done or owners[row] == several)
      }
    }

    for member in rows {
      owners[member] = if owners[member] == nobody { at } else { several }
    }
  }

  every at, rows in sets { rows.any(row => owners[row] == at) }
}
