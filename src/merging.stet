// Shrinks a pruned matrix to a small dense core, by eliminating most of its light columns first.
//
// If a row has only one light column that's still open, it can be that column's pivot, and adding
// it to other rows opens nothing. When no row has just one, the heaviest open column is deferred:
// it's left for the Four Russians, like the heavy columns. The core is what the other rows become
// once the pivots are added to them, which is zero in all but the heavy and the deferred columns.
import parallel
import ./bit_matrix { BitMatrix, chunk_words, each_bit, word_bits }
import ./pivots { Pivot }
import ./registers { in_register }
import ./tiles { Chunk, add_chunk, strip_columns, zero_chunk }

// A strip is heavy if its rows have at least this many bits each. It's only looked for at the
// start.
const heavy_bits = 2

// Lists of small numbers, one after another. List i is from `starts[i]` to `starts[i + 1]`.
type Lists { starts: List<Size>, items: List<u32> }

fn Lists.at(self, number: Int) -> [u32] { @items[@starts[number]..@starts[number + 1]] }

// `rows` has the pivots as they were chosen, and then the core's rows. Light columns are given
// slots, with the deferred ones first and then each pivot's, and `slots` has those of each of the
// rows. `columns` has each slot's column.
pub type Merged {
  pub readonly pivot_count: Size,
  heavy_strips: Size,
  deferred_count: Size,
  rows: List<Int>,
  slots: Lists,
  columns: List<u32>,
}

// The order in which the light columns were closed. The pivots are places among the given rows.
type Plan { deferred: List<u32> = [], pivot_columns: List<u32> = [], pivots: List<u32> = [] }

// `rows` are the rising numbers of the matrix's rows to use.
pub fn merge(matrix: BitMatrix, rows: [Int]) -> Merged {
  heavy_strips = count_heavy_strips(matrix)
  light = light_columns(matrix, rows, heavy_strips)
  plan = choose_pivots(light, transposed(light, matrix.column_count))

  var slot_of = List.filled(matrix.column_count, u32(0)), is_pivot = List.filled(rows.size, false)
  slotted = plan.deferred + plan.pivot_columns
  for slot, column in slotted { slot_of[column] = u32(slot) }

  var order = copy plan.pivots
  for pivot in plan.pivots { is_pivot[pivot] = true }
  for place in 0..rows.size {
    if not is_pivot[place] { order.push(u32(place)) }
  }

  var slots = Lists { starts: [0], items: List.filled(light.items.size, 0) }, end: Size = 0
  for place in order {
    columns = light.at(place)
    for at, column in columns { slots.items[end + at] = slot_of[column] }
    end += columns.size
    slots.starts.push(end)
  }

  Merged {
    pivot_count: plan.pivots.size,
    heavy_strips,
    deferred_count: plan.deferred.size,
    rows: order.map(place => rows[place]),
    slots,
    columns: slotted,
  }
}

// A sample of the rows is enough to judge by.
fn count_heavy_strips(matrix: BitMatrix) -> Size {
  sample_size = min(matrix.row_count(), 256)
  var counts = List.filled(matrix.column_count.ceil_div(strip_columns), 0)
  for row in 0..sample_size {
    matrix.each_word(row, (place, word) => { counts[place / chunk_words] += word.count_ones() })
  }

  counts.find_where(count => count < heavy_bits * sample_size) else counts.size
}

fn light_columns(matrix: BitMatrix, rows: [Int], heavy_strips: Size) -> Lists {
  var light = Lists { starts: [0], items: [] }
  for row in rows {
    matrix.each_word(row, (place, word) => {
      if place < heavy_strips * chunk_words { return }
      each_bit(word, bit => light.items.push(u32(place * word_bits + bit)))
    })

    light.starts.push(light.items.size)
  }

  light
}

// Returns, for each number below the limit, the lists that have it.
fn transposed(lists: Lists, limit: Size) -> Lists {
  // Each start begins as its list's end, and comes down as the list is filled from the back.
  var starts = List<Size>.filled(limit + 1, 0), items = List.filled(lists.items.size, u32(0))
  for item in lists.items { starts[item] += 1 }
  for at in 1..=limit { starts[at] += starts[at - 1] }
  for number in 0..lists.starts.size - 1 {
    for item in lists.at(number) {
      starts[item] -= 1
      items[starts[item]] = u32(number)
    }
  }

  Lists { starts, items }
}

// `sum` adds up the row's open columns, with no carries, so when one is left, it's that column.
type OpenColumns { count: u32, sum: u32 }

fn choose_pivots(columns_of: Lists, rows_of: Lists) -> Plan {
  var open = List.filled_by(columns_of.starts.size - 1, row => {
    var sum: u32 = 0
    for column in columns_of.at(row) { sum ^= column }
    OpenColumns { count: u32(columns_of.at(row).size), sum }
  })

  // Each row is ready once at most, and the last place takes the writes that don't count.
  var ready = List.filled(open.size + 1, u32(0)), ready_count: Size = 0, next: Size = 0
  for row, columns in open {
    ready[ready_count] = u32(row)
    ready_count += Int(columns.count == 1)
  }

  var is_open = List.filled_by(rows_of.starts.size - 1, column => not rows_of.at(column).is_empty())
  var by_weight = List.filled_by(is_open.size, at => u32(at)).filter(column => is_open[column])
  by_weight.sort_by_int(column => rows_of.at(column).size)

  var plan = Plan {}
  loop {
    var column: u32 = 0
    if next < ready_count {
      row = ready[next]
      next += 1
      if open[row].count == 0 { continue }
      column = open[row].sum
      plan.pivots.push(row)
      plan.pivot_columns.push(column)
    } else {
      column = by_weight.pop() else return plan
      if not is_open[column] { continue }
      plan.deferred.push(column)
    }

    is_open[column] = false
    for row in rows_of.at(column) {
      open[row].count -= 1
      open[row].sum ^= column
      ready[ready_count] = row
      ready_count += Int(open[row].count == 1)
    }
  }
}

pub fn Merged.core_row_count(self) -> Size { @rows.size - @pivot_count }

// The deferred columns start on a strip of their own.
pub fn Merged.core_column_count(self, matrix: BitMatrix) -> Size {
  heavy = @heavy_strips * strip_columns
  if @deferred_count == 0 { min(heavy, matrix.column_count) } else { heavy + @deferred_count }
}

// No pivot's row has the column of a later one.
pub fn Merged.pivot(self, at: Size) -> Pivot {
  Pivot { row: u32(@rows[at]), column: @columns[@deferred_count + at] }
}

// Returns the matrix's number for a column of the core.
pub fn Merged.original_column(self, column: Size) -> u32 {
  heavy = @heavy_strips * strip_columns
  if column < heavy { u32(column) } else { @columns[column - heavy] }
}

pub fn Merged.original_pivot(self, pivot: Pivot) -> Pivot {
  Pivot { row: u32(@rows[@pivot_count + pivot.row]), column: @original_column(pivot.column) }
}

// Returns each core row's chunk of each of the core's strips.
pub fn Merged.core_strips(self, matrix: BitMatrix) -> List<List<Chunk>> {
  parallel.filled_by(
    @core_column_count(matrix).ceil_div(strip_columns),
    strip => @core_strip(matrix, strip),
  )
}

// A slot's value is what a bit in its column turns into. That's a column of the core if it was
// deferred, and otherwise the rest of its pivot row, whose slots all come earlier.
simd fn Merged.core_strip(self, matrix: BitMatrix, strip: Size) -> List<Chunk> {
  var values = List.filled(@deferred_count + @pivot_count, zero_chunk)
  is_heavy = strip < @heavy_strips
  if not is_heavy {
    for bit, edit value in values[..@deferred_count].chunk_up_to(
      strip - @heavy_strips,
      strip_columns,
    ) {
      value[bit / 8] = u8(1) << (bit % 8)
    }
  }

  var core = List.filled(@core_row_count(), zero_chunk)
  for at, row in @rows {
    own = if is_heavy { matrix.chunk(row, strip) } else { zero_chunk }
    var sum = in_register(own)
    for slot in @slots.at(at) { add_chunk(edit sum, values[slot]) }
    if at < @pivot_count {
      values[@deferred_count + at] = sum
    } else {
      core[at - @pivot_count] = sum
    }
  }

  core
}

// Turns dependencies of the core's rows into those of the matrix's.
pub fn Merged.expanded(self, matrix: BitMatrix, dependencies: [List<u32>]) -> List<List<u32>> {
  dependencies.chunks(word_bits).list().flat_map(some_of_them => {
    var core_members = List.filled(@core_row_count(), u64(0))
    for bit, rows in some_of_them {
      for row in rows { core_members[row] |= u64(1) << bit }
    }

    members = @members(matrix, core_members)
    parallel.filled_by(some_of_them.size, bit => rows_with_bit(members, bit))
  })
}

// Turns 64 sets of the core's rows into those of the matrix's. Each row has a word, with a bit for
// each set that it's in. Going back through the pivots, each is needed just if its column is odd so
// far.
pub fn Merged.members(self, matrix: BitMatrix, core_members: [u64]) -> List<u64> {
  var members = List.filled(matrix.row_count(), u64(0))
  for row, word in core_members { members[@rows[@pivot_count + row]] = word }

  var parities = List.filled(@deferred_count + @pivot_count, u64(0))
  for at, row in reverse @rows {
    if at < @pivot_count { members[row] = parities[@deferred_count + at] }
    for slot in @slots.at(at) { parities[slot] ^= members[row] }
  }

  members
}

// Every row is written, and only those with the bit are kept, which saves a branch.
fn rows_with_bit(members: [u64], bit: Int) -> List<u32> {
  require 0 <= bit < word_bits

  var rows = List.filled(members.sum(word => Int((word >> bit) & 1)) + 1, u32(0)), count: Size = 0
  for row, word in members {
    rows[count] = u32(row)
    count += Int((word >> bit) & 1)
  }

  rows.truncate(count)
  rows
}
