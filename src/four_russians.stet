// Elimination by the Method of Four Russians, which also finds the sets of rows that sum to zero.
//
// The columns are cleared a strip at a time, and a strip is only read when its turn comes. A row
// that isn't a pivot yet is spare. All that's kept of it is a record of the pivot rows, as they
// were in the original matrix, that clear it in the strips so far. Halfway through, those records
// take a quarter of the matrix's memory, and that's their peak. At the end, each is a dependency.
//
// Both jobs for a strip are products, which `tiles` does by tables of row combinations. The records
// times the pivot rows bring the new strip up to date. Then the sums that clear it, times its
// pivots' records, bring the records up to date.
import parallel
import ./bit_matrix { each_bit, word_bits }
import ./panel { Panel }
import ./pivots { Pivot }
import ./tiles { Band, Chunk, Multiplier, TableWidth, band_rows, strip_columns, zero_chunk }

// The records are shared among this many workers, each of which needs its own tables and sums.
const worker_count = 4

// A dependency is a set of rows that sum to zero, as row numbers in rising order.
pub data Elimination { pivots: List<Pivot>, dependencies: List<List<u32>>, picks: List<u64> }

// One strip of the records. `pivots` has the original number of each column's pivot row.
type Record { first_column: Size, bands: List<Band>, pivots: List<u32?> }

// `origins` has the original number of each row in the bands. The first `spent` of those are
// pivots, which are dropped when they fill a band. The last are the targets, which are cleared like
// spare rows, but never become pivots.
type Eliminator { records: List<Record>, origins: List<u32>, spent: Size, width: TableWidth }

// Returns the pivots, and as many independent dependencies as there are, up to `wanted`. Those that
// are returned are the ones for the last rows that didn't become pivots.
//
// `fill_strip` is called for each strip in order, and has to set that chunk of every row.
pub fn eliminate(
  row_count: Size,
  targets: [u64],
  table_width: TableWidth,
  wanted: Size,
  fill_strip: fn(Int, edit [Chunk]),
) -> Elimination {
  var eliminator = Eliminator {
    records: [],
    origins: List.filled_by(row_count + word_bits, row => u32(row)),
    spent: 0,
    width: table_width,
  }

  var strip = List.filled(row_count + word_bits, zero_chunk)
  for number in 0..targets.size.ceil_div(strip_columns) {
    columns = targets.chunk_up_to(number, strip_columns)
    fill_strip(number, edit strip[..row_count])
    fill_targets(columns, edit strip[row_count..])
    eliminator.clear(strip, number * strip_columns, columns.size)
  }

  var spare_rows =
    List.filled_by(eliminator.first_target() - eliminator.spent, at => eliminator.spent + at)
  spare_rows.sort_by_int(row => eliminator.origins[row])
  dependencies = spare_rows.last_items(wanted).map(row => eliminator.dependency(row))
  Elimination { pivots: eliminator.all_pivots(), dependencies, picks: eliminator.picks(row_count) }
}

fn fill_targets(columns: [u64], edit rows: [Chunk]) {
  for edit row in rows { row = zero_chunk }
  for column, word in columns {
    each_bit(word, row => { rows[row][column / 8] |= u8(1) << (column % 8) })
  }
}

fn Eliminator.first_target(self) -> Size { @origins.size - word_bits }

fn Eliminator.clear(edit self, strip: [Chunk], first_column: Size, column_count: Size) {
  var rest = @updated(strip)
  (panel, places) = find_pivots(rest, @spent, @first_target(), column_count)
  if places.is_empty() { return }

  var pivot_rows = List<u32?>.filled(strip_columns, none)
  for at, place in places {
    pivot_rows[panel.columns[at]] = @origins[place]
    @origins.swap(@spent + at, place)
  }

  // These say which of the new pivot rows clear each row, and so they're its record for this strip.
  (spent, dropped) = (@spent, (@spent + places.size) / band_rows)
  _ = take_pivots(edit rest, spent, places, panel.columns)
  var multiplier = Multiplier(@width), bands = tiles.zero_bands(rest.size)
  multiplier.load(panel.sources())
  bands.parallel_chunks(8, (first, edit part) => {
    multiplier.add_product(rest[first..first + part.size], edit part)
  })

  width = @width
  parallel.parts(edit @records, shares(@records.size), (_, edit records) => {
    var own = Multiplier(width)
    for edit record in records {
      own.load(take_pivots(edit record.bands, spent, places, panel.columns))
      own.add_product(bands, edit record.bands)
    }
  })

  @records.push(Record { first_column, bands, pivots: pivot_rows })
  @origins.remove_range(0, dropped * band_rows)
  @spent += places.size - dropped * band_rows
}

// Returns the spare rows' parts of a strip, with the pivot rows in their records added to them.
fn Eliminator.updated(self, strip: [Chunk]) -> List<Band> {
  (band_count, bounds) = (@origins.size.ceil_div(band_rows), shares(@records.size))
  var products = parallel.filled_by(bounds.size - 1, at => {
    var multiplier = Multiplier(@width), sums = tiles.zero_bands(band_count)
    for record in @records[bounds[at]..bounds[at + 1]] {
      multiplier.load(record.pivots.map(pivot => strip[pivot else return zero_chunk]))
      multiplier.add_product(record.bands, edit sums)
    }

    sums
  })

  var bands = products.pop() else tiles.zero_bands(band_count)
  bands.parallel_chunks(8, (first, edit part) => {
    for at, edit band in part {
      var rows = [zero_chunk; band_rows]
      for row, origin in @origins.chunk_up_to(first + at, band_rows) { rows[row] = strip[origin] }
      tiles.add_rows(edit band, rows)
      for sums in products { tiles.add_band(edit band, sums[first + at]) }
    }
  })

  bands
}

// Returns the bounds of each worker's share of the records. No share is empty.
fn shares(record_count: Size) -> List<Int> {
  count = min(record_count, worker_count)
  List.filled_by(count + 1, at => at * record_count / max(count, 1))
}

// Returns the first rows from `start` to `end` that are independent, and span the rest.
fn find_pivots(bands: [Band], start: Size, end: Size, column_count: Size) -> (Panel, List<Int>) {
  var panel = Panel(), places = List<Int>(), rows = [zero_chunk; band_rows]
  for place in start..end {
    if places.size == column_count { break }
    if place == start or place % band_rows == 0 {
      tiles.read_band(bands[place / band_rows], edit rows)
    }

    if panel.add_pivot(rows[place % band_rows]) { places.push(place) }
  }

  (panel, places)
}

// Returns the rows at these places, each in its pivot column's row of a square. They're swapped to
// follow the `spent` rows, and then every band that has only pivots is dropped.
fn take_pivots(edit bands: List<Band>, spent: Size, places: [Int], columns: [Int]) -> List<Chunk> {
  reached = places[places.size - 1] / band_rows + 1
  var rows = List.filled(reached * band_rows, zero_chunk)
  for at in 0..reached { tiles.read_band(bands[at], edit rows.chunk(at, band_rows)) }

  var square = List.filled(strip_columns, zero_chunk)
  for at, place in places {
    square[columns[at]] = rows[place]
    rows.swap(spent + at, place)
  }

  dropped = (spent + places.size) / band_rows
  for at in dropped..reached { tiles.write_band(edit bands[at], rows.chunk(at, band_rows)) }
  bands.remove_range(0, dropped)
  square
}

fn Eliminator.all_pivots(self) -> List<Pivot> {
  var found = List<Pivot>()
  for record in @records {
    for at, pivot in record.pivots {
      if pivot is some(row) {
        found.push(Pivot { row, column: u32(record.first_column + at) })
      }
    }
  }

  found
}

fn Eliminator.dependency(self, row: Size) -> List<u32> {
  var members: List<u32> = [@origins[row]]
  @each_recorded(row, pivot => members.push(pivot))
  members.sort_by_int(member => member)
  members
}

fn Eliminator.picks(self, row_count: Size) -> List<u64> {
  var words = List.filled(row_count, u64(0))
  for target in 0..word_bits {
    @each_recorded(@first_target() + target, pivot => { words[pivot] |= u64(1) << target })
  }

  words
}

// Calls `visit` with the original number of each pivot row that it takes to clear this row.
inline fn Eliminator.each_recorded(self, row: Size, visit: fn(u32)) {
  for record in @records {
    for at, byte in tiles.row_of(record.bands, row) {
      each_bit(byte, bit => {
        visit(record.pivots[8 * at + bit] else panic("a record has a column with no pivot"))
      })
    }
  }
}
