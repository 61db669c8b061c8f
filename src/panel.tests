import random

test "it takes just the independent rows, and says which of them sum to each row" (seed: Int) {
  var rng = random.new(seed), panel = Panel(), pivots = List.filled(strip_columns, zero_chunk)

  // With so few columns in use, most rows depend on the earlier ones.
  used = List.filled_by(12, _ => rng.below(strip_columns))
  var rows = List.filled(30, zero_chunk)
  for edit row in rows {
    for column in rng.sample(used, 3) { row[column / 8] ^= u8(1) << (column % 8) }
    if panel.add_pivot(row) { pivots[panel.columns[panel.columns.size - 1]] = row }
  }

  expect Set.of(panel.columns).size == panel.columns.size
  sources = panel.sources()
  for row in rows { expect times(times(row, sources), pivots) == row }
  for column in panel.columns {
    expect times(pivots[column], sources) == by_byte(k => u8(Int(k == column / 8) << (column % 8)))
  }
}

fn times(row: Chunk, square: [Chunk]) -> Chunk {
  var sum = zero_chunk
  for column in 0..strip_columns {
    if (row[column / 8] >> (column % 8)) & 1 == 1 { add_chunk(edit sum, square[column]) }
  }

  sum
}
