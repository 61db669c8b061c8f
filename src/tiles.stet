// Multiplies bit matrices by the Method of Four Russians, in a layout that suits vectors.
//
// The right factor's rows are taken `width` at a time, and each such group gets a table of all its
// sums. One lookup then stands for that many of the left factor's columns.
//
// A table of up to 64 entries is cut into bytes, so that each slice of it fits in a vector. One
// shuffle then looks up a byte for 64 rows at once, which is twice as fast as reading entries from
// the cache. That's why a tile keeps its rows side by side.
import ./registers { in_register }

// How many columns one lookup clears. A table has 2^width entries.
pub type TableWidth = Int where 1 <= it <= 12

pub const default_table_width = widest_in_vector

const widest_in_vector = 6

// A matrix is cut into vertical strips, and a chunk is one row's part of a strip. Its column c is
// bit c % 8 of byte c / 8.
pub const chunk_bytes = 64
pub const strip_columns = 8 * chunk_bytes
pub type Chunk = [u8; chunk_bytes]
pub const zero_chunk: Chunk = [0; chunk_bytes]

// Byte b of row r is `tile[b][r]`.
pub const tile_rows = chunk_bytes
type Tile = [Chunk; chunk_bytes]

// A product's sums stay in registers for this many tiles, and this many bytes of each.
const band_tiles = 4
const pass_bytes = 4

pub const band_rows = band_tiles * tile_rows
pub type Band = Box<[Tile; band_tiles]>

pub fn zero_bands(count: Size) -> List<Band> {
  List.filled_by(count, _ => Box.of([[zero_chunk; chunk_bytes]; band_tiles]))
}

pub fn read_band(band: Band, edit rows: [Chunk]) {
  require rows.size == band_rows

  for at in 0..band_tiles { transpose(band[at], edit rows.chunk(at, tile_rows)) }
}

pub fn write_band(edit band: Band, rows: [Chunk]) {
  require rows.size == band_rows

  for at in 0..band_tiles { transpose(rows.chunk(at, tile_rows), edit band[at]) }
}

pub simd fn add_rows(edit band: Band, rows: [Chunk]) {
  require rows.size == band_rows

  var tile = [zero_chunk; chunk_bytes]
  for at in 0..band_tiles {
    transpose(rows.chunk(at, tile_rows), edit tile)
    for byte in 0..chunk_bytes { add_chunk(edit band[at][byte], tile[byte]) }
  }
}

pub fn row_of(bands: [Band], row: Size) -> Chunk {
  tile = bands[row / band_rows][row % band_rows / tile_rows]
  by_byte(at => tile[at][row % tile_rows])
}

pub simd fn add_band(edit sum: Band, band: Band) {
  for tile in 0..band_tiles {
    for at in 0..chunk_bytes { add_chunk(edit sum[tile][at], band[tile][at]) }
  }
}

pub inline fn add_chunk(edit sum: Chunk, chunk: Chunk) {
  for at in 0..chunk_bytes { sum[at] ^= chunk[at] }
}

pub inline fn by_byte(value: fn(Int) -> u8) -> Chunk {
  var chunk = zero_chunk
  for at in 0..chunk_bytes { chunk[at] = value(at) }
  chunk
}

// Six perfect shuffles transpose a square of 64. Three at a time are done in registers.
simd fn transpose(from: [Chunk], edit to: [Chunk]) {
  require from.size == chunk_bytes, to.size == chunk_bytes

  var middle = [zero_chunk; chunk_bytes]
  shuffle_thrice(from, edit middle)
  shuffle_thrice(middle, edit to)
}

inline fn shuffle_thrice(from: [Chunk], edit to: [Chunk]) {
  require from.size == chunk_bytes, to.size == chunk_bytes

  for first in 0..8 {
    var eight = [zero_chunk; 8]
    for at in 0..8 { eight[at] = in_register(from[first + 8 * at]) }
    shuffled = shuffle(shuffle(shuffle(eight)))
    for at in 0..8 { to[8 * first + at] = shuffled[at] }
  }
}

inline fn shuffle(eight: [Chunk; 8]) -> [Chunk; 8] {
  var mixed = [zero_chunk; 8]
  for at in 0..4 {
    for half in 0..2 {
      mixed[2 * at + half] = by_byte(k => {
        if k % 2 == 0 { eight[at][32 * half + k / 2] } else { eight[at + 4][32 * half + k / 2] }
      })
    }
  }

  mixed
}

// One byte of each entry of a narrow table. An entry is the sum of those for its index's low four
// bits and its high two.
type Slice { bytes: Chunk }
  claim every at in 0..chunk_bytes { @bytes[at] == @bytes[at % 16] ^ @bytes[at / 16 * 16] }

// A full table's bytes are left as they are.
inline fn Slice.new(bytes: Chunk) -> Slice {
  var sums = zero_chunk
  for at in 0..chunk_bytes {
    invariant every k in 0..at { sums[k] == bytes[k % 16] ^ bytes[k / 16 * 16] }

    sums[at] = bytes[at % 16] ^ bytes[at / 16 * 16]
  }

  Slice { bytes: sums }
}

fn Slice.plain_look_up(self, indexes: Chunk) -> Chunk {
  claim every k in 0..chunk_bytes { result[k] == @bytes[indexes[k] % 64] }

  var found = zero_chunk
  for k in 0..chunk_bytes { found[k] = @bytes[indexes[k] % 64] }
  found
}

// An index is below 64 already, and the masks let the compiler see that. Only AVX-512 can shuffle
// 64 bytes, so other processors look up the two parts of an index, in 16 bytes each.
inline fn Slice.look_up(self, indexes: Chunk) -> Chunk {
  claim same as Slice.plain_look_up

  // A shuffle takes its table from a register, so each branch first loads one, as `in_register`
  // does.
  var found = zero_chunk
  if has_avx512() {
    var all = zero_chunk
    for at in 0..chunk_bytes { all[at] = @bytes[at] }
    for k in 0..chunk_bytes { found[k] = all[Int(indexes[k] & 63)] }
  } else {
    var low = [u8(0); 16], high = [u8(0); 16]
    for at in 0..16 { low[at] = @bytes[at] }
    for at in 0..16 { high[at] = @bytes[16 * (at & 3)] }
    for k in 0..chunk_bytes {
      found[k] = low[Int(indexes[k] & 15)] ^ high[Int(indexes[k] >> 4)]
    }
  }

  found
}

// A right factor, which is square and one strip wide. It has either wide `tables`, one after
// another, or the `slices` of narrow ones. Each pass has the slices for its bytes together, by
// their groups.
pub type Multiplier {
  width: TableWidth,
  group_count: Size,
  tables: List<Chunk> = [],
  slices: List<Slice> = [],
}

pub fn Multiplier.new(width: TableWidth) -> Multiplier {
  group_count = strip_columns.ceil_div(width).round_up(if width > widest_in_vector { 4 } else { 2 })
  if width > widest_in_vector {
    Multiplier { width, group_count, tables: List.filled(group_count << width, zero_chunk) }
  } else {
    Multiplier {
      width,
      group_count,
      slices: List.filled(group_count * chunk_bytes, Slice { bytes: zero_chunk }),
    }
  }
}

pub simd fn Multiplier.load(edit self, rows: [Chunk]) {
  require rows.size == strip_columns

  var table = [zero_chunk; tile_rows], slices = [zero_chunk; chunk_bytes]
  for group in 0..@group_count {
    members = rows[min(group * @width, strip_columns)..].first_items(@width)
    if @width > widest_in_vector {
      fill_table(edit @tables.chunk(group, 1 << @width), members)
      continue
    }

    fill_table(edit table, members)
    transpose(table, edit slices)
    for pass in 0..chunk_bytes / pass_bytes {
      edit place = @slices.chunk(pass * @group_count + group, pass_bytes)
      for at in 0..pass_bytes { place[at] = Slice(slices[pass * pass_bytes + at]) }
    }
  }
}

// Each row doubles the table: the new half is the old half plus that row.
inline fn fill_table(edit table: [Chunk], rows: [Chunk]) {
  for place, row in rows {
    half = 1 << place
    for at in 0..half { table[half + at] = by_byte(k => table[at][k] ^ row[k]) }
  }
}

// Adds `left` times the right factor to `sums`.
pub fn Multiplier.add_product(self, left: [Band], edit sums: [Band]) {
  require left.size == sums.size

  if @width > widest_in_vector {
    for at, band in left { @add_by_rows(band, edit sums[at]) }
  } else {
    var indexes = List.filled(@group_count.round_up(8) * band_tiles, zero_chunk)
    for at, band in left {
      @fill_indexes(band, edit indexes)
      @add_by_shuffles(indexes, edit sums[at], left[min(at + 1, left.size - 1)])
    }
  }
}

// Cuts each row into its groups' bits. The default width gets its own copy, with constant shifts.
simd fn Multiplier.fill_indexes(self, band: Band, edit indexes: [Chunk]) {
  if @width == default_table_width {
    cut_groups(band, default_table_width, edit indexes)
  } else {
    cut_groups(band, @width, edit indexes)
  }
}

// Eight groups take up `width` bytes. Past the last column, the indexes are 0.
inline fn cut_groups(band: Band, width: TableWidth, edit indexes: [Chunk]) {
  for run in 0..chunk_bytes.ceil_div(width) {
    edit places = indexes.chunk(run, 8 * band_tiles)
    for group in 0..8 {
      (first, shift) = (run * width + group * width / 8, group * width % 8)
      for tile in 0..band_tiles {
        low = byte_or_zero(band[tile], first)
        high = byte_or_zero(band[tile], first + 1)
        places[group * band_tiles + tile] = by_byte(k => {
          above = if shift + width > 8 { high[k] <<% ((8 - shift) & 7) } else { 0 }
          ((low[k] >> shift) | above) & u8.wrap((1 << width) - 1)
        })
      }
    }
  }
}

inline fn byte_or_zero(tile: Tile, at: Size) -> Chunk {
  if at < chunk_bytes { in_register(tile[at]) } else { zero_chunk }
}

// Nearly all the time goes here. Meanwhile, the next band of the left factor is fetched.
simd fn Multiplier.add_by_shuffles(self, indexes: [Chunk], edit sum: Band, next: Band) {
  for pass in 0..chunk_bytes / pass_bytes {
    for tile in 0..band_tiles {
      for at in pass * pass_bytes..(pass + 1) * pass_bytes {
        sum[tile].prefetch(at)
        next[tile].prefetch(at)
      }
    }

    tables = @slices.chunk(pass, @group_count * pass_bytes)
    var totals = [[zero_chunk; pass_bytes]; band_tiles]
    for pair in 0..@group_count / 2 {
      (picks, slices) = (indexes.chunk(pair, 2 * band_tiles), tables.chunk(pair, 2 * pass_bytes))
      var loaded = [zero_chunk; 2 * band_tiles]
      for at in 0..2 * band_tiles { loaded[at] = in_register(picks[at]) }
      for at in 0..pass_bytes {
        (first, second) = (slices[at], slices[pass_bytes + at])
        for tile in 0..band_tiles {
          (a, b) = (first.look_up(loaded[tile]), second.look_up(loaded[band_tiles + tile]))
          for k in 0..chunk_bytes { totals[tile][at][k] ^= a[k] ^ b[k] }
        }
      }
    }

    for tile in 0..band_tiles {
      for at in 0..pass_bytes {
        add_chunk(edit sum[tile][pass * pass_bytes + at], totals[tile][at])
      }
    }
  }
}

// Wide tables don't fit in vectors, so this turns the tiles into rows and back.
simd fn Multiplier.add_by_rows(self, band: Band, edit sum: Band) {
  var rows = [zero_chunk; band_rows], sums = [zero_chunk; band_rows]
  read_band(band, edit rows)
  read_band(sum, edit sums)

  // Four groups are always within one word, and their tables stay in the cache for the whole band.
  mask = (u64(1) << @width) - 1
  for first in 0..@group_count by 4 {
    start = min(first * @width / 8, chunk_bytes - 8)
    shift = first * @width - 8 * start
    tables = @tables[first << @width..]
    for at in 0..band_rows {
      word = rows[at].load_le64(start) >> shift
      var total = in_register(sums[at])
      for group in 0..4 {
        add_chunk(edit total, tables[(group << @width) + Int((word >> (group * @width)) & mask)])
      }

      sums[at] = total
    }
  }

  write_band(edit sum, sums)
}
