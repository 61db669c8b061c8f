// Finds the pivots of one strip, a row at a time.
import masks
import ./bit_matrix { each_bit }
import ./tiles { Chunk, add_chunk, by_byte, chunk_bytes, strip_columns, zero_chunk }

// Each pivot column has a sum of pivot rows that has that pivot column and no other. Those bits are
// known, so in `sums` they say instead which pivot rows were added. `columns` lists the pivot
// columns as they were found, and `mask` has a bit for each.
pub type Panel { pub readonly columns: List<Int>, mask: Chunk, sums: List<Chunk> }

pub fn Panel.new() -> Panel {
  Panel { columns: [], mask: zero_chunk, sums: List.filled(strip_columns, zero_chunk) }
}

// Makes a row the next pivot, unless it's a sum of the earlier ones.
pub simd fn Panel.add_pivot(edit self, row: Chunk) -> Bool {
  // This is all of them. Giving their number here spares the loops below a test on each index.
  edit sums = @sums[..strip_columns]
  var sum = by_byte(k => row[k] & ~@mask[k])
  for at in 0..chunk_bytes by 8 {
    each_bit(
      row.load_le64(at) & @mask.load_le64(at),
      bit => add_chunk(edit sum, sums[8 * at + bit]),
    )
  }

  column = first_column(by_byte(k => sum[k] & ~@mask[k])) else return false
  (byte, bit) = (column / 8, column % 8)

  // Adding the new sum would clear its column in another, but that bit now records the addition.
  change = by_byte(k => if k == byte { sum[k] ^ (u8(1) << bit) } else { sum[k] })
  for other in @columns {
    picked = 0 -% ((sums[other][byte] >> bit) & 1)
    add_chunk(edit sums[other], by_byte(k => change[k] & picked))
  }

  sums[column] = sum
  @mask[byte] |= u8(1) << bit
  @columns.push(column)
  true
}

inline fn first_column(chunk: Chunk) -> Int? {
  used = masks.bitmask_x64(k => chunk[k] != 0)
  if used == 0 { return none }
  8 * used.trailing_zeros() + chunk[used.trailing_zeros()].trailing_zeros()
}

// Returns the square matrix that turns a row into the pivot rows that sum to it, by their columns.
pub simd fn Panel.sources(self) -> List<Chunk> { @sums.map(sum => by_byte(k => sum[k] & @mask[k])) }
