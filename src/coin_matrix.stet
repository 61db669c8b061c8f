// A matrix in which every bit is a coin toss. It keeps none of them, only the generator's state at
// the start of each row, and tosses them again whenever they're needed.
import parallel
import random
import ./bit_matrix { BitMatrix, chunk_words, each_bit, word_bits }
import ./leaps { Leap }
import ./tiles { Chunk, zero_chunk }

// The first tosses are made on all cores, in parts of 2^part_bits rows.
const part_bits = 11
const part_rows = 1 << part_bits

pub type CoinMatrix {
  pub readonly column_count: Size,
  pub readonly one_count: Int,
  starts: List<random.Rng>,
}

// Where each row has got to, as the matrix is read a strip at a time.
pub type StripReader { column_count: Size, generators: List<random.Rng> }

pub fn CoinMatrix.new(row_count: Size, column_count: Size, seed: Int) -> CoinMatrix {
  var starts = List.filled(row_count, random.new(seed))
  if row_count > part_rows {
    leap = Leap(column_count.ceil_div(word_bits), part_bits)
    for row in part_rows..row_count by part_rows {
      starts[row] = leap.after(starts[row - part_rows])
    }
  }

  bounds = List.filled_by(row_count.ceil_div(part_rows) + 1, at => min(at * part_rows, row_count))
  counts = parallel.map_parts(edit starts, bounds, (_, edit part) => {
    var rng = copy part[0], count = 0
    for edit start in part {
      start = rng
      count += count_tosses(edit rng, column_count)
    }

    count
  })

  CoinMatrix { column_count, one_count: counts.sum(), starts }
}

fn count_tosses(edit generator: random.Rng, column_count: Size) -> Int {
  var rng = copy generator, count = 0
  toss(edit rng, column_count, (_, word) => { count += word.count_ones() })
  generator = rng
  count
}

// Calls `visit` with the place and the bits of each word in a run of this many columns.
inline fn toss(edit rng: random.Rng, column_count: Size, visit: fn(Int, u64)) {
  for place in 0..column_count / word_bits { visit(place, rng.next()) }
  last_bits = column_count % word_bits
  if last_bits > 0 {
    visit(column_count / word_bits, rng.next() >> (word_bits - last_bits))
  }
}

pub fn CoinMatrix.row_count(self) -> Size { @starts.size }

pub fn CoinMatrix.row(self, row: Int) -> List<u64> {
  var rng = copy @starts[row], words = List.filled(@column_count.ceil_div(word_bits), u64(0))
  toss(edit rng, @column_count, (place, word) => { words[place] = word })
  words
}

pub fn CoinMatrix.packed(self) -> BitMatrix {
  BitMatrix(@row_count(), @column_count, (row, edit draft) => {
    for place, word in @row(row) { each_bit(word, bit => draft.flip(place * word_bits + bit)) }
  })
}

// Says whether every column has two entries or more. The first few dozen rows nearly always show
// it.
pub fn CoinMatrix.has_every_column_twice(self) -> Bool {
  var once = List.filled(@column_count.ceil_div(word_bits), u64(0)), twice = copy once
  for row in 0..@row_count() {
    for place, word in @row(row) {
      twice[place] |= once[place] & word
      once[place] |= word
    }

    if twice.sum(word => word.count_ones()) == @column_count { return true }
  }

  false
}

pub fn CoinMatrix.reader(self) -> StripReader {
  StripReader { column_count: @column_count, generators: @starts }
}

// Sets each row's chunk of the next strip. The last is padded with zeros.
pub fn StripReader.read(edit self, edit chunks: [Chunk]) {
  column_count = min(@column_count, chunk_words * word_bits)
  @column_count -= column_count
  edit generators = @generators[..]
  parallel.each_index(chunks.size, row => {
    var rng = copy generators[row]
    edit chunk = chunks[row]
    chunk = zero_chunk
    toss(edit rng, column_count, (place, word) => chunk.store_le64(8 * place, word))
    generators[row] = rng
  })
}
