// Gaussian elimination, which adds one pivot row at a time and has no tables. It's what the fast
// elimination is compared with, so it shares none of that code.
//
// It clears a word of columns in each pass over the rows. It starts from the last, where a sparse
// matrix has the fewest bits.
import parallel
import ./bit_matrix { each_bit, word_bits }
import ./matrix { Matrix }

// Rows are added a piece at a time. A sum stays in registers, and the pivots' pieces in the cache.
const piece_words = 32
type Piece = [u64; piece_words]
const zero_piece: Piece = [0; piece_words]

// How many rows a core takes at once.
const batch_rows = 128

// The pivot rows of one word. `pieces[p][c]` is piece p of the row for column c, which has no bit
// in any other of the pivot columns.
type Pivots { word: Size, columns: u64, pieces: List<[Piece; word_bits]> }

pub fn rank(matrix: Matrix) -> Int {
  var rows = parallel.filled_by(matrix.row_count(), row => in_pieces(matrix.row(row)))
  var pivot_count = 0
  var pivots = Pivots { word: 0, columns: 0, pieces: [] }
  for word in reverse 0..matrix.column_count().ceil_div(word_bits) {
    pivots.start(word)
    for at in pivot_count..rows.size {
      if pivots.columns == u64.max_value() { break }
      if pivots.add(rows[at]) {
        rows.swap(pivot_count, at)
        pivot_count += 1
      }
    }

    rows[pivot_count..].parallel_chunks(
      batch_rows,
      (_, edit batch) => pivots.clear_word(edit batch),
    )
  }

  pivot_count
}

fn in_pieces(words: [u64]) -> List<Piece> {
  var pieces = List.filled(words.size.ceil_div(piece_words), zero_piece)
  for at, edit piece in pieces {
    part = words.chunk_up_to(at, piece_words)
    piece[..part.size].copy_from(part)
  }

  pieces
}

// The rows are already zero in the pieces after this word's.
fn Pivots.start(edit self, word: Size) {
  (@word, @columns) = (word, 0)
  @pieces.grow_to(word / piece_words + 1, [zero_piece; word_bits])
  @pieces.truncate(word / piece_words + 1)
}

fn Pivots.word_of(self, row: [Piece]) -> u64 { row[@word / piece_words][@word % piece_words] }

fn Pivots.own_word(self, column: Int) -> u64 {
  @pieces[@word / piece_words][column][@word % piece_words]
}

// Makes the row a pivot, unless the pivots so far can clear its word.
simd fn Pivots.add(edit self, row: [Piece]) -> Bool {
  var rest = @word_of(row), holders: u64 = 0
  picked = rest & @columns
  each_bit(picked, column => { rest ^= @own_word(column) })
  if rest == 0 { return false }

  column = rest.trailing_zeros()
  each_bit(@columns, other => { holders |= ((@own_word(other) >> column) & 1) << other })
  for at, edit pieces in @pieces {
    pivot = plus_picked(row[at], pieces, picked)
    each_bit(holders, other => add_piece(edit pieces[other], pivot))
    pieces[column] = pivot
  }

  @columns |= u64(1) << column
  true
}

// Nearly all the time goes here.
simd fn Pivots.clear_word(self, edit rows: [List<Piece>]) {
  picks = rows.map(row => @word_of(row) & @columns)
  for at, pieces in @pieces {
    for number, picked in picks {
      if picked != 0 {
        rows[number][at] = plus_picked(rows[number][at], pieces, picked)
      }
    }
  }
}

inline fn plus_picked(piece: Piece, pivots: [Piece; word_bits], picked: u64) -> Piece {
  var sum = zero_piece
  each_bit(picked, column => add_piece(edit sum, pivots[column]))
  add_piece(edit sum, piece)
  sum
}

inline fn add_piece(edit sum: Piece, piece: Piece) {
  for at in 0..piece_words { sum[at] ^= piece[at] }
}
