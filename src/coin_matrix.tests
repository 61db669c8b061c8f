import ./matrices { columns_of }

test "it uses every column, and no bit past the last" {
  column_count = each(1, 63, 64, 65, 128)
  tossed = CoinMatrix(40, column_count, 1)
  rows = List.filled_by(40, row => columns_of(tossed.packed(), row))
  counts = List.filled_by(column_count, column => rows.count(columns => columns.has(column)))
  expect counts.all(count => 0 < count < 40) and counts.sum() == tossed.one_count
}

test "its rows and its strips have the words that one generator gives, row after row" (seed: Int) {
  column_count = each(1, 64, 100, 512, 1030)
  (tossed, word_count) = (CoinMatrix(19, column_count, seed), column_count.ceil_div(64))
  var rng = random.new(seed)
  rows = List.filled_by(19, _ => List.filled_by(word_count, at => {
    rng.next() >> max(64 * (at + 1) - column_count, 0)
  }))

  expect List.filled_by(19, row => tossed.row(row)) == rows

  var reader = tossed.reader(), chunks = List.filled(19, zero_chunk)
  for strip in 0..word_count.ceil_div(8) {
    reader.read(strip, edit chunks)
    for row, chunk in chunks {
      for at in 0..8 {
        expect chunk.load_le64(8 * at) == (rows[row].get(8 * strip + at) else 0)
      }
    }
  }
}

test "the stream runs on from one part to the next" {
  tossed = CoinMatrix(2 * part_rows + 5, 128, 3)
  var rng = random.new(3), one_count = 0
  for row in 0..tossed.row_count() {
    words = [rng.next(), rng.next()]
    expect tossed.row(row) == words
    one_count += words.sum(word => word.count_ones())
  }

  expect tossed.one_count == one_count
}
