// Checks a rank against the original matrix, in two passes over it. The elimination has to make 64
// random targets out of its r pivots' rows.
//
// Half of the targets are sums of the matrix's rows, and have to be made exactly. If the rank is
// above r, then r rows can make at most half of all such sums. The others are coin tosses, and have
// to be matched in r columns. If the rank is below r, at most half of all tosses can be. So a wrong
// rank passes with a chance of 1 in 2^32 at most, and a right answer always passes.
import random
import ./bit_matrix { word_bits }
import ./matrix { Matrix }
import ./pivots { Pivot }
import ./products { is_odd }

// The first targets are the sums of rows.
const sum_count = 32
const sum_bits: u64 = (1 << sum_count) - 1

// It's fixed, so that a run can be repeated.
const seed = 0x7261_6e6b

pub fn targets_for(matrix: Matrix) -> List<u64> {
  var rng = random.new(seed)
  var targets =
    products.sums(matrix, List.filled_by(matrix.row_count(), _ => rng.next() & sum_bits))
  for edit target in targets { target |= rng.next() & ~sum_bits }
  targets
}

// The pivots have a column each, only their rows are picked, and those make the targets.
pub spec fn shows_rank(matrix: Matrix, targets: [u64], found: [Pivot], picks: [u64]) -> Bool {
  targets.size == matrix.column_count()
    and picks.size == matrix.row_count()
    and (every at, pivot in found {
      every before in 0..at { found[before].column != pivot.column }
    })
    and (every row, picked in picks {
      picked == 0 or any pivot in found { pivot.row == row }
    })
    and (every column in 0..targets.size { are_made(matrix, targets, picks, column, sum_count) })
    and (every pivot in found { are_made(matrix, targets, picks, pivot.column, word_bits) })
}

// In this column, the picked rows sum to each of the first `count` targets.
spec fn are_made(matrix: Matrix, targets: [u64], picks: [u64], column: Int, count: Int) -> Bool {
  0 <= column < targets.size and every target in 0..count {
    has_bit(targets[column], target) == is_odd(matrix, picks, 0, picks.size, target, column)
  }
}

pub fn passes(matrix: Matrix, targets: [u64], found: [Pivot], picks: [u64]) -> Bool {
  require targets.size == matrix.column_count(), picks.size == matrix.row_count()
  claim if result { shows_rank(matrix, targets, found, picks) }

  var is_pivot_row = List.filled(picks.size, false)
  var is_pivot_column = List.filled(targets.size, false)
  for at, pivot in found {
    invariant every done in 0..at {
      found[done].column < targets.size and is_pivot_column[found[done].column]
    }

    invariant every done in 0..at {
      every before in 0..done { found[before].column != found[done].column }
    }

    invariant every row, is_marked in is_pivot_row {
      not is_marked or any each in found { each.row == row }
    }

    if is_pivot_column[pivot.column] { return false }
    is_pivot_row[pivot.row] = true
    is_pivot_column[pivot.column] = true
  }

  made = products.sums(matrix, picks)
  (every row, picked in picks { picked == 0 or is_pivot_row[row] })
    and every column, target in targets {
      if is_pivot_column[column] {
        made[column] == target
      } else {
        (made[column] ^ target) & sum_bits == 0
      }
    }
}
