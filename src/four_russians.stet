// Elimination by the Method of Four Russians, which also finds the sets of rows that sum to zero.
//
// The columns are cleared a panel at a time, and a panel is one word of each row. Its pivots are
// found from those words alone. Then each group of `table_width` columns gets a table of all the
// sums of its pivot rows, and one lookup clears that whole group in any other row.
//
// No identity matrix is carried along to record which rows were added. A cleared column has no
// other use, so from then on its bit says whether the row includes that column's pivot row, as it
// was in the original matrix.
import ./bit_matrix { BitMatrix, word_bits }

// How many columns one lookup clears. A table has 2^width entries.
pub type TableWidth = Int where 1 <= it <= 12

pub const default_table_width = 8

// The rows are cut into vertical strips of this many words. A strip's tables fit in the cache, and
// each strip can go to a different core.
const strip_words = 8

type Chunk = [u64; strip_words]
type Strip { rows: List<Chunk>, tables: List<Chunk> }

// A dependency is a set of rows that sum to zero, as row numbers in rising order.
pub data Elimination { rank: Int, dependencies: List<List<Int>> }

// The first `rank` rows of the strips are pivots, which are finished with. `origins` has each row's
// number in the original matrix, and `pivot_origins` has the number of each column's pivot row.
type Eliminator { strips: List<Strip>, origins: List<Int>, pivot_origins: List<Int?>, rank: Size }

// Returns the rank, and as many independent dependencies as there are, up to `wanted`. Those that
// are returned are the ones for the last rows that didn't become pivots.
pub fn eliminate(matrix: BitMatrix, table_width: TableWidth, wanted: Size) -> Elimination {
  var eliminator = Eliminator(matrix, table_width)
  for word in 0..matrix.row_words { eliminator.clear_panel(word, table_width) }

  var spare_rows = List.filled_by(matrix.row_count - eliminator.rank, at => eliminator.rank + at)
  spare_rows.sort_by_int(row => eliminator.origins[row])
  dependencies = spare_rows.last_items(wanted).map(row => eliminator.dependency(row))
  Elimination { rank: eliminator.rank, dependencies }
}

fn Eliminator.new(matrix: BitMatrix, table_width: TableWidth) -> Eliminator {
  entry_count = word_bits.ceil_div(table_width) << table_width
  strips = List.filled_by(matrix.row_words.ceil_div(strip_words), strip => Strip {
    rows: List.filled_by(matrix.row_count, row => chunk_of(matrix.row(row), strip)),
    tables: List.filled(entry_count, [u64(0); strip_words]),
  })

  Eliminator {
    strips,
    origins: List.filled_by(matrix.row_count, row => row),
    pivot_origins: List<Int?>.filled(matrix.column_count, none),
    rank: 0,
  }
}

// The last chunk of a row is padded with zeros.
fn chunk_of(row: [u64], strip: Int) -> Chunk {
  var chunk = [u64(0); strip_words]
  for at, word in row.chunk_up_to(strip, strip_words) { chunk[at] = word }
  chunk
}

fn Eliminator.clear_panel(edit self, word: Int, table_width: TableWidth) {
  var words = @strips[word / strip_words].rows[@rank..].map(chunk => chunk[word % strip_words])
  var panel = Panel {}
  for at in 0..words.size {
    place = panel.pivot_columns.count_ones()
    if place == word_bits { break }
    column = panel.add_pivot(words[at]) else continue
    @pivot_origins[word * word_bits + column] = @origins[@rank + at]
    words.swap(place, at)
    @swap_rows(@rank + place, @rank + at)
  }

  first_pivot = @rank
  pivot_count = panel.pivot_columns.count_ones()
  if pivot_count == 0 { return }
  @rank += pivot_count
  first_other = @rank
  @strips.parallel_each((number, edit strip) => {
    var basis = panel.basis(strip.rows[first_pivot..first_other])
    if number == word / strip_words {
      // Adding this word both clears the panel, and records there which pivot rows were added.
      for column in 0..word_bits {
        basis[column][word % strip_words] = panel.reduced[column] ^ panel.sources[column]
      }
    }

    fill_tables(edit strip.tables, basis, table_width)
    add_entries(edit strip.rows[first_other..], words[pivot_count..], strip.tables, table_width)
  })
}

fn Eliminator.swap_rows(edit self, a: Int, b: Int) {
  @origins.swap(a, b)
  for edit strip in @strips { strip.rows.swap(a, b) }
}

// Once every column is cleared, a row that isn't a pivot holds just the record of how it got to 0.
fn Eliminator.dependency(self, row: Int) -> List<Int> {
  var members: List<Int> = [@origins[row]]
  for number, strip in @strips {
    for at, word in strip.rows[row] {
      bit_matrix.each_bit(word, bit => {
        column = (number * strip_words + at) * word_bits + bit
        members.push(@pivot_origins[column] else panic("a column with no pivot wasn't zero"))
      })
    }
  }

  members.sort_by_int(member => member)
  members
}

// The pivots of one panel. For a pivot column c, `reduced[c]` has that pivot column and no other.
// It's a sum of pivot rows, which `sources[c]` lists by their columns, and c's own row was number
// `places[c]` to be found. For any other column, all three are zero.
type Panel {
  pivot_columns: u64 = 0,
  reduced: [u64; word_bits] = [0; word_bits],
  sources: [u64; word_bits] = [0; word_bits],
  places: [Int; word_bits] = [0; word_bits],
}

// Makes a row a pivot and returns its column, unless its word is a sum of the earlier pivots'
// words.
fn Panel.add_pivot(edit self, word: u64) -> Int? {
  var reduced = word, sources: u64 = 0
  bit_matrix.each_bit(word & @pivot_columns, column => {
    reduced ^= @reduced[column]
    sources ^= @sources[column]
  })

  if reduced == 0 { return none }
  column = reduced.trailing_zeros()
  bit = u64(1) << column
  sources |= bit
  for other in 0..word_bits {
    if @reduced[other] & bit != 0 {
      @reduced[other] ^= reduced
      @sources[other] ^= sources
    }
  }

  @reduced[column] = reduced
  @sources[column] = sources
  @places[column] = @pivot_columns.count_ones()
  @pivot_columns |= bit
  column
}

// Returns, for each column, one strip of the sum of pivot rows that clears it.
simd fn Panel.basis(self, pivots: [Chunk]) -> [Chunk; word_bits] {
  var basis = [[u64(0); strip_words]; word_bits]
  for column in 0..word_bits {
    bit_matrix.each_bit(@sources[column], source => {
      add_chunk(edit basis[column], pivots[@places[source]])
    })
  }

  basis
}

// Each column doubles its table: the new half is the old half plus that column's row.
simd fn fill_tables(edit tables: [Chunk], basis: [Chunk; word_bits], width: TableWidth) {
  for column in 0..word_bits {
    start = (column / width) << width
    half = 1 << (column % width)
    for at in start..start + half {
      var entry = tables[at]
      add_chunk(edit entry, basis[column])
      tables[at + half] = entry
    }
  }
}

// Adds to each row the entry that its word picks from each table. Nearly all the time goes here.
simd fn add_entries(edit rows: [Chunk], words: [u64], tables: [Chunk], width: TableWidth) {
  require rows.size == words.size

  mask = (u64(1) << width) - 1
  for at in 0..rows.size {
    var sum = rows[at], rest = words[at], start = 0
    while rest != 0 {
      add_chunk(edit sum, tables[start + Int(rest & mask)])
      rest >>= width
      start += 1 << width
    }

    rows[at] = sum
  }
}

inline fn add_chunk(edit sum: Chunk, chunk: Chunk) {
  for at in 0..strip_words { sum[at] ^= chunk[at] }
}
