// What every stage of the elimination finds, and what it's asked to show for it.
//
// A stage is given 64 target rows side by side, as a word for each column with a bit for each
// target. It answers with picks, a word for each row, whose bits say which targets that row helps
// to make. The rows that it picks are pivots, and they sum to the target in the pivots' columns.
import ./bit_matrix { BitMatrix }

// The rank is the number of these.
pub data Pivot { row: u32, column: u32 }

// Picks a pivot for the targets that have its column, and takes its row from them. That settles
// the column, as long as no row that's picked later has it.
pub inline fn Pivot.settle(self, matrix: BitMatrix, edit targets: [u64], edit picks: [u64]) {
  picked = targets[@column]
  picks[@row] = picked
  matrix.add_to_columns(@row, picked, edit targets)
}
