import ./matrices { are_dependencies, drawn, meets_targets, model_rank, random_words, scattered }

test "a dependency has the rows' original numbers" {
  solution =
    solve(:packed(drawn("1100000 0000110 0110000 0000011 0010100 0000101")), 8, 64, _ => {})
  expect solution.dependencies == [[1, 3, 5]] and solution.rank == 5
}

test "a matrix that's pruned to nothing has full rank" {
  var summaries = List<PruningSummary>()
  solution = solve(:packed(drawn("110 011 001")), 8, 64, summary => summaries.push(summary))
  expect summaries
    == [PruningSummary { row_count: 0, column_count: 0, pruned_rows: 3, round_count: 3 }]
  expect solution.rank == 3 and solution.dependencies.is_empty()
}

type Stop {}

test "a failure to report the pruning is passed on" {
  matrix = each(Matrix.packed(drawn("110 011 001")), :tossed(CoinMatrix(each(2, 40), 4, 1)))
  expect solve(matrix, 8, 64, _ => { fail Stop {} }) fails Stop {}
}

fn expect_agreement(matrix: Matrix) {
  solution = solve(matrix, 8, matrix.row_count(), _ => {})
  expect solution.rank == model_rank(matrix)
  expect solution.dependencies.size == matrix.row_count() - solution.rank
  expect are_dependencies(matrix, solution.dependencies)

  targets = random_words(matrix.column_count(), 9)
  found = eliminate(matrix, targets, 6, 0, _ => {})
  expect meets_targets(matrix, targets, found.pivots, found.picks)
}

test "a matrix with heavy, deferred, merged and pruned columns is solved" {
  expect_agreement(:packed(BitMatrix.random_sparse(1500, 30, 1)))
}

test "pruning loses no rank and no dependency" (row_count: u8, column_count: u8, seed: Int) {
  set_time_limit(120s)
  expect_agreement(:packed(scattered(row_count, column_count, 3, seed)))
}

// The small ones have columns to prune.
test "coin tosses are pruned and solved as their packed form is" {
  tossed = CoinMatrix(each(1, 2, 3, 5, 8, 12, 40), each(1, 4, 12, 600), each(1, 2))
  var summaries = List<PruningSummary>()
  for matrix in [Matrix.tossed(tossed), :packed(tossed.packed())] {
    _ = solve(matrix, 8, 1, summary => summaries.push(summary))
  }

  expect summaries[0] == summaries[1]
  expect_agreement(:tossed(tossed))
}

test "the check refuses an odd sum, no rows, a repeated row and a row that isn't there" {
  matrix = Matrix.packed(drawn("110 011 101"))
  expect is_dependency(matrix, [0, 1, 2])
  wrong: List<List<u32>> = [[0, 1], [], [1, 1], [0, 1, 0, 1], [0, 1, 2, 3], [u32.max_value()]]
  expect not wrong.any(rows => is_dependency(matrix, rows))
}

test "the check on independence refuses a repeated dependency, and a sum of two" {
  expect have_own_rows([[0, 1, 2], [0, 3]], 4) and have_own_rows([], 4)
  expect not have_own_rows([[0, 3], [0, 3]], 4)
  expect not have_own_rows([[0, 1], [1, 2], [0, 2]], 4)
}
