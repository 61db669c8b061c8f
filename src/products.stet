// Adds up 64 sets of a matrix's rows in one pass. `picks` has a word for each row, with a bit for
// each set that it's in, and the sums have a word for each column.
import parallel
import ./bit_matrix { BitMatrix, add_row, has_column, word_bits }
import ./coin_matrix { CoinMatrix }
import ./matrix { Matrix }

// The rows are shared among this many workers, each of which needs its own sums.
const worker_count = 4

// Says whether a set has an odd number of bits in this column, in the rows from `start` to `end`.
pub spec fn is_odd(
  matrix: Matrix,
  picks: [u64],
  start: Int,
  end: Int,
  set: Int,
  column: Int,
) -> Bool {
  if not (0 <= start < end <= picks.size) { return false }
  is_odd(matrix, picks, start, end - 1, set, column)
    != (has_bit(picks[end - 1], set) and matrix.entry(end - 1, column))
}

pub spec fn are_sums(words: [u64], matrix: Matrix, picks: [u64], start: Int, end: Int) -> Bool {
  words.size == matrix.column_count() and every column, word in words {
    every set in 0..word_bits {
      has_bit(word, set) == is_odd(matrix, picks, start, end, set, column)
    }
  }
}

pub fn sums(matrix: Matrix, picks: [u64]) -> List<u64> {
  require picks.size == matrix.row_count()
  claim are_sums(result, matrix, picks, 0, picks.size)

  parts = parallel.filled_by(worker_count, at => {
    part_sums(matrix, picks, at * picks.size / worker_count, (at + 1) * picks.size / worker_count)
  })

  var total = List.filled(matrix.column_count(), u64(0))
  for at, part in parts {
    // The total is of the rows that come before this part.
    invariant are_sums(total, matrix, picks, 0, at * picks.size / worker_count)

    spec middle = at * picks.size / worker_count
    spec end = (at + 1) * picks.size / worker_count
    joined = List.filled_by(total.size, column => total[column] ^ part[column])
    prove every column, word in joined {
      every set in 0..word_bits {
        has_bit(word, set) == is_odd(matrix, picks, 0, end, set, column)
      }
    } by {
      parities_add(matrix, picks, middle, end, column)
    }

    total = joined
  }

  total
}

fn part_sums(matrix: Matrix, picks: [u64], start: Size, end: Size) -> List<u64> {
  require start <= end <= picks.size
  claim are_sums(result, matrix, picks, start, end)

  match matrix {
    :packed(packed) => sparse_sums(packed, picks, start, end)
    :tossed(tossed) => dense_sums(tossed, picks, start, end)
  }
}

fn sparse_sums(matrix: BitMatrix, picks: [u64], start: Size, end: Size) -> List<u64> {
  require start <= end <= picks.size
  claim are_sums(result, :packed(matrix), picks, start, end)

  var words = List.filled(matrix.column_count, u64(0))
  for row in start..end {
    invariant are_sums(words, :packed(matrix), picks, start, row)

    if picks[row] != 0 { matrix.add_to_columns(row, picks[row], edit words) }
  }

  words
}

// A dense row is quicker to add whole, so this keeps a row for each set until the end.
fn dense_sums(matrix: CoinMatrix, picks: [u64], start: Size, end: Size) -> List<u64> {
  require start <= end <= picks.size
  claim are_sums(result, :tossed(matrix), picks, start, end)

  column_count = matrix.column_count
  var rows = List.filled(word_bits, List.filled(column_count.ceil_div(word_bits), u64(0)))
  for row in start..end {
    invariant every set, sum in rows {
      every column in 0..column_count {
        has_column(sum, column) == is_odd(:tossed(matrix), picks, start, row, set, column)
      }
    }

    add_to_picked(edit rows, picks[row], matrix.row(row))
  }

  List.filled_by(column_count, column => column_word(rows, column))
}

fn add_to_picked(edit rows: [List<u64>], picked: u64, row: [u64]) {
  require rows.size == word_bits
  claim every set, sum in rows {
    every column in 0..row.size * word_bits {
      has_column(sum, column)
        == (has_column((old rows)[set], column)
          != (has_bit(picked, set) and has_column(row, column)))
    }
  }

  var rest = picked
  while rest != 0 {
    invariant every set in 0..word_bits { has_bit(picked, set) or not has_bit(rest, set) }
    invariant every set, sum in rows {
      every column in 0..row.size * word_bits {
        has_column(sum, column)
          == (has_column((old rows)[set], column)
            != (has_bit(picked, set) and not has_bit(rest, set) and has_column(row, column)))
      }
    }

    add_row(edit rows[rest.trailing_zeros()], row)
    rest &= rest - 1
  }
}

fn column_word(rows: [List<u64>], column: Size) -> u64 {
  require rows.size == word_bits
  claim every set in 0..word_bits { has_bit(result, set) == has_column(rows[set], column) }

  var word: u64 = 0
  for at, row in rows {
    word |= ((row[column / word_bits] >> (column % word_bits)) & 1) << at
  }

  word
}

proof fn parities_add(matrix: Matrix, picks: [u64], middle: Int, end: Int, column: Int) {
  require 0 <= middle <= end <= picks.size
  claim every set in 0..word_bits {
    is_odd(matrix, picks, 0, end, set, column)
      == (is_odd(matrix, picks, 0, middle, set, column)
        != is_odd(matrix, picks, middle, end, set, column))
  }

  if middle < end { parities_add(matrix, picks, middle, end - 1, column) }
}
