import ./bit_matrix { BitMatrix }
import ./four_russians { Elimination }
import ./matrices { columns_of, dense, drawn, model_rank, scattered }

fn eliminated(matrix: BitMatrix, targets: [u64]) -> Elimination {
  four_russians.eliminate(matrix.row_count(), targets, 6, 0, (strip, edit rows) => {
    for row, edit chunk in rows { chunk = matrix.chunk(row, strip) }
  })
}

// Stands for a fault in the elimination, which works on `misread` in place of the matrix.
fn passes_as(matrix: BitMatrix, misread: BitMatrix) -> Bool {
  targets = targets_for(:packed(matrix))
  found = eliminated(misread, targets)
  passes(:packed(matrix), targets, found.pivots, found.picks)
}

test "a rank that's one too low or one too high is refused" {
  (two, three) = (drawn("110 011 101"), drawn("110 011 100"))
  expect passes_as(two, two) and passes_as(three, three)
  expect not passes_as(three, two) and not passes_as(two, three)
}

test "whenever one misread bit changes the rank, it's refused" {
  matrix = scattered(9, 9, 3, each(1, 2))
  var wrong_count = 0
  for place in 0..81 {
    misread = BitMatrix(9, 9, (row, edit draft) => {
      for column in columns_of(matrix, row) { draft.flip(column) }
      if row == place / 9 { draft.flip(place % 9) }
    })

    if model_rank(:packed(misread)) == model_rank(:packed(matrix)) { continue }
    wrong_count += 1
    expect not passes_as(matrix, misread) and not passes_as(misread, matrix)
  }

  expect wrong_count > 0
}

test "right picks don't excuse a pivot that's dropped, repeated or made up" {
  matrix = drawn("110 011 101")
  targets = targets_for(:packed(matrix))
  found = eliminated(matrix, targets)
  wrong: List<List<Pivot>> = [
    found.pivots[1..].list(),
    found.pivots + found.pivots[..1],
    found.pivots + [Pivot { row: 2, column: 2 }],
  ]

  expect not passes(:packed(matrix), targets, each(wrong), found.picks)
}

// Returns the rank of the matrix's first rows and its first targets together.
fn rank_with_targets(matrix: BitMatrix, row_count: Size, target_count: Size) -> Int {
  targets = targets_for(:packed(matrix))
  stacked = BitMatrix(row_count + target_count, targets.size, (row, edit draft) => {
    if row < row_count { return matrix.each_column(row, column => draft.flip(column)) }
    for column, word in targets {
      if (word >> (row - row_count)) & 1 == 1 { draft.flip(column) }
    }
  })

  model_rank(:packed(stacked))
}

// The chance of 1 in 2^32 rests on this, and no claim says what the targets are.
test "32 targets are independent sums of rows, and 32 more are independent of the rows" {
  matrix = dense(80, 200, each(1, 2, 3))
  expect rank_with_targets(matrix, 0, 32) == 32
  expect rank_with_targets(matrix, 80, 32) == 80
  expect rank_with_targets(matrix, 80, 64) == 80 + 32
}
