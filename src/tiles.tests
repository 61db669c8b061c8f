import random

fn random_rows(count: Size, edit rng: random.Rng) -> List<Chunk> {
  List.filled_by(count, _ => by_byte(_ => u8.wrap(rng.next())))
}

fn bands_of(rows: [Chunk]) -> List<Band> {
  var bands = zero_bands(rows.size / band_rows)
  for at, edit band in bands { write_band(edit band, rows.chunk(at, band_rows)) }
  bands
}

test "rows that are written to bands can be read back, together or singly" {
  var rng = random.new(1), read = List.filled(band_rows, zero_chunk)
  rows = random_rows(2 * band_rows, edit rng)
  bands = bands_of(rows)
  read_band(bands[1], edit read)
  expect read == rows[band_rows..]
  for at, row in rows { expect row_of(bands, at) == row }
}

test "a product adds the rows that each row's bits pick, at every table width" {
  var rng = random.new(2), multiplier = Multiplier(each(1..=12))
  (left, before) = (random_rows(band_rows, edit rng), random_rows(band_rows, edit rng))
  right = random_rows(strip_columns, edit rng)

  // Nothing may be left over from the factor before.
  multiplier.load(random_rows(strip_columns, edit rng))
  multiplier.load(right)
  var sums = bands_of(before)
  multiplier.add_product(bands_of(left), edit sums)
  for at, row in left {
    var expected = copy before[at]
    for column in 0..strip_columns {
      if (row[column / 8] >> (column % 8)) & 1 == 1 { add_chunk(edit expected, right[column]) }
    }

    expect row_of(sums, at) == expected
  }
}
