import ./matrices { model_sums, random_words, scattered }

test "the sums agree with adding an entry at a time" (row_count: u8, column_count: u8, seed: Int) {
  picks = random_words(row_count, seed)
  for matrix in [
    Matrix.packed(scattered(row_count, column_count, 5, seed)),
    :tossed(CoinMatrix(row_count, column_count, seed)),
  ] {
    expect sums(matrix, picks) == model_sums(matrix, picks)
  }
}
