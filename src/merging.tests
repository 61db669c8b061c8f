import ./four_russians
import ./matrices { are_dependencies, dense, drawn, model_rank, scattered }

fn merge_all(matrix: BitMatrix) -> Merged {
  merge(matrix, List.filled_by(matrix.row_count(), row => row))
}

fn expect_agreement(matrix: BitMatrix) {
  merged = merge_all(matrix)
  (strips, size) = (merged.core_strips(matrix), merged.core_row_count())
  found = four_russians.eliminate(
    size,
    List.filled(merged.core_column_count(matrix), u64(0)),
    6,
    size,
    (strip, edit chunks) => { chunks.copy_from(strips[strip]) },
  )

  rank = model_rank(:packed(matrix))
  dependencies = merged.expanded(matrix, found.dependencies)
  expect merged.pivot_count + found.pivots.size == rank
    and dependencies.size == matrix.row_count() - rank
  expect are_dependencies(:packed(matrix), dependencies)
}

test "a cycle is merged into one row, by deferring one column" {
  matrix = drawn("1100 0110 0011 1001 0000")
  merged = merge_all(matrix)
  expect merged.heavy_strips == 0 and merged.deferred_count == 1 and merged.pivot_count == 3
  expect merged.expanded(matrix, [[0], [1]]) == [[0, 1, 2, 3], [4]]
}

test "merging loses no rank and no dependency" (
  row_count: u8,
  column_count: u8,
  weight: u8,
  seed: Int,
) {
  expect_agreement(scattered(row_count, 4 * Int(column_count), weight % 7, seed))
}

test "it agrees with plain elimination whether some strips are heavy, all are or none is" {
  matrix = match each(0, 1, 2) {
    0 => BitMatrix.random_sparse(1500, 30, 1)
    1 => dense(80, 600, 1)
    else => scattered(1700, 1600, 4, 1)
  }

  expect_agreement(matrix)
}

test "most of a sieve's columns are merged away" {
  matrix = BitMatrix.random_sparse(6000, 20, 1)
  expect merge_all(matrix).core_column_count(matrix) < 1500
}
