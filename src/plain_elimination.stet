// Gaussian elimination, which adds one pivot row at a time and has no tables. It's what the fast
// elimination is compared with, so it shares none of that code.
//
// It clears a word of columns in each pass over the rows. It starts from the last, where a sparse
// matrix has the fewest bits.
import parallel
import ./bit_matrix { each_bit, word_bits }
import ./matrix { Matrix }

// Rows are added a segment at a time. A sum stays in registers, and the pivots' segments in the
// cache.
const segment_words = 32
type Segment = [u64; segment_words]
const zero_segment: Segment = [0; segment_words]

// How many rows a core takes at once.
const batch_rows = 128

// The pivot rows of one word. `segments[p][c]` is segment p of the row for column c, which has no
// bit in any other of the pivot columns.
type Pivots { word: Size, columns: u64, segments: List<[Segment; word_bits]> }

pub fn rank(matrix: Matrix) -> Int {
  var rows = parallel.filled_by(matrix.row_count(), row => in_segments(matrix.row(row)))
  var pivot_count = 0
  var pivots = Pivots { word: 0, columns: 0, segments: [] }
  for word in reverse 0..matrix.column_count().ceil_div(word_bits) {
    pivots.start(word)
    for at in pivot_count..rows.size {
      if pivots.columns == u64.max_value() { break }
      if pivots.add(rows[at]) {
        rows.swap(pivot_count, at)
        pivot_count += 1
      }
    }

    rows[pivot_count..].parallel_chunks(
      batch_rows,
      (_, edit batch) => pivots.clear_word(edit batch),
    )
  }

  pivot_count
}

fn in_segments(words: [u64]) -> List<Segment> {
  var segments = List.filled(words.size.ceil_div(segment_words), zero_segment)
  for at, edit segment in segments {
    part = words.chunk_up_to(at, segment_words)
    segment[..part.size].copy_from(part)
  }

  segments
}

// The rows are already zero in the segments after this word's.
fn Pivots.start(edit self, word: Size) {
  (@word, @columns) = (word, 0)
  @segments.grow_to(word / segment_words + 1, [zero_segment; word_bits])
  @segments.truncate(word / segment_words + 1)
}

fn Pivots.word_of(self, row: [Segment]) -> u64 { row[@word / segment_words][@word % segment_words] }

fn Pivots.own_word(self, column: Int) -> u64 {
  @segments[@word / segment_words][column][@word % segment_words]
}

// Makes the row a pivot, unless the pivots so far can clear its word.
simd fn Pivots.add(edit self, row: [Segment]) -> Bool {
  var rest = @word_of(row), holders: u64 = 0
  picked = rest & @columns
  each_bit(picked, column => { rest ^= @own_word(column) })
  if rest == 0 { return false }

  column = rest.trailing_zeros()
  each_bit(@columns, other => { holders |= ((@own_word(other) >> column) & 1) << other })
  for at, edit segments in @segments {
    pivot = plus_picked(row[at], segments, picked)
    each_bit(holders, other => add_segment(edit segments[other], pivot))
    segments[column] = pivot
  }

  @columns |= u64(1) << column
  true
}

// Nearly all the time goes here.
simd fn Pivots.clear_word(self, edit rows: [List<Segment>]) {
  picks = rows.map(row => @word_of(row) & @columns)
  for at, segments in @segments {
    for number, picked in picks {
      if picked != 0 {
        rows[number][at] = plus_picked(rows[number][at], segments, picked)
      }
    }
  }
}

inline fn plus_picked(segment: Segment, pivots: [Segment; word_bits], picked: u64) -> Segment {
  var sum = zero_segment
  each_bit(picked, column => add_segment(edit sum, pivots[column]))
  add_segment(edit sum, segment)
  sum
}

inline fn add_segment(edit sum: Segment, segment: Segment) {
  for at in 0..segment_words { sum[at] ^= segment[at] }
}
