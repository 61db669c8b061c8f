// Matrices for the other tests to use.
import random
import ./bit_matrix { BitMatrix, add_row, word_bits }
import ./coin_matrix { CoinMatrix }
import ./matrix { Matrix }
import ./pivots { Pivot }

// Reads rows of zeros and ones that are separated by spaces, as in "110 011".
pub fn drawn(drawing: Str) -> BitMatrix {
  rows = drawing.words().list()
  BitMatrix(rows.size, rows[0].size, (row, edit draft) => {
    for column, digit in rows[row].bytes {
      if digit == '1' { draft.flip(column) }
    }
  })
}

pub fn dense(row_count: Size, column_count: Size, seed: Int) -> BitMatrix {
  CoinMatrix(row_count, column_count, seed).packed()
}

pub fn columns_of(matrix: BitMatrix, row: Int) -> List<Int> {
  var columns = List<Int>()
  matrix.each_column(row, column => columns.push(column))
  columns
}

// Returns a matrix with about this many bits in each row. A few bits leave empty rows and columns,
// repeated rows, and columns with no pivot.
pub fn scattered(row_count: Size, column_count: Size, weight: Size, seed: Int) -> BitMatrix {
  BitMatrix(row_count, column_count, (row, edit draft) => {
    if column_count == 0 { return }
    var rng = random.stream(seed, row)
    for _ in 0..weight { draft.flip(rng.below(column_count)) }
  })
}

// Says whether these are independent sets of the matrix's rows, each of which sums to zero.
pub fn are_dependencies(matrix: Matrix, sets: [List<u32>]) -> Bool {
  words = List.filled_by(matrix.row_count(), row => matrix.row(row))
  for rows in sets {
    var sum = matrix.zero_row()
    for row in rows {
      for at, word in words[row] { sum[at] ^= word }
    }

    if sum.any(word => word != 0) or Set.of(rows).size != rows.size { return false }
  }

  members = BitMatrix(sets.size, matrix.row_count(), (number, edit draft) => {
    for row in sets[number] { draft.flip(row) }
  })

  model_rank(:packed(members)) == sets.size
}

pub fn random_words(count: Size, seed: Int) -> List<u64> {
  var rng = random.new(seed)
  List.filled_by(count, _ => rng.next())
}

// Adds up the rows that each bit of the picks chooses, an entry at a time.
pub fn model_sums(matrix: Matrix, picks: [u64]) -> List<u64> {
  var sums = List.filled(matrix.column_count(), u64(0))
  for row, picked in picks {
    words = matrix.row(row)
    for column, edit sum in sums {
      if (words[column / word_bits] >> (column % word_bits)) & 1 == 1 { sum ^= picked }
    }
  }

  sums
}

// Says whether only pivots are picked, and they sum to the targets in the pivots' columns.
pub fn meets_targets(matrix: Matrix, targets: [u64], found: [Pivot], picks: [u64]) -> Bool {
  sums = model_sums(matrix, picks)
  found.all(pivot => sums[pivot.column] == targets[pivot.column])
    and found.count(pivot => picks[pivot.row] != 0) == picks.count(picked => picked != 0)
}

// Gaussian elimination, one column at a time. It's the model for both of the program's methods.
pub fn model_rank(matrix: Matrix) -> Int {
  var rows = List.filled_by(matrix.row_count(), row => matrix.row(row)), pivot_count = 0
  for column in 0..matrix.column_count() {
    word = column / word_bits
    bit = u64(1) << (column % word_bits)
    found = rows[pivot_count..].find_where(row => row[word] & bit != 0) else continue
    rows.swap(pivot_count, pivot_count + found)

    // These rows are already zero in the words before this one.
    pivot = rows[pivot_count][word..].list()
    pivot_count += 1
    for edit row in rows[pivot_count..] {
      if row[word] & bit != 0 { add_row(edit row[word..], pivot) }
    }
  }

  pivot_count
}
