// A matrix in which every bit is a coin toss. It keeps none of them, only the generator's state at
// the start of each row, and tosses them again whenever they're needed.
import parallel
import random { Rng }
import ./bit_matrix { BitMatrix, chunk_words, each_bit, fits, set_word, word_bits, word_of }
import ./leaps { Leap }
import ./tiles { Chunk, zero_chunk }

// The first tosses are made on all cores, in parts of 2^part_bits rows.
const part_bits = 11
const part_rows = 1 << part_bits

pub type CoinMatrix {
  pub readonly column_count: Size,
  pub readonly one_count: Int,
  starts: List<Rng>,
}
  claim @one_count == ones_in_rows(@starts, @column_count)

// Where each row has got to, as the matrix is read a strip at a time.
pub type StripReader {
  pub readonly matrix: ProofOnly<CoinMatrix>,
  pub readonly strip: Size,
  column_count: Size,
  generators: List<Rng>,
}
  claim @column_count == @matrix.column_count and @generators.size == @matrix.starts.size
  claim every row, rng in @generators {
    rng
      == advanced(@matrix.starts[row], min(@strip * chunk_words, @column_count.ceil_div(word_bits)))
  }

// This defines the matrix. Its count of bits, its rows and its strips are each proved to match it.
pub spec fn CoinMatrix.word(self, row: Int, place: Int) -> u64 {
  if 0 <= row < @starts.size { tossed_word(@starts[row], @column_count, place) } else { 0 }
}

spec fn tossed_word(start: Rng, column_count: Int, place: Int) -> u64 {
  room = column_count - place * word_bits
  if room <= 0 { 0 } else { step(advanced(start, place)).0 >> max(word_bits - room, 0) }
}

spec fn ones_in_rows(starts: [Rng], column_count: Size) -> Int {
  starts.sum(start => ones_in(start, column_count, column_count.ceil_div(word_bits)))
}

// The number of bits in a row's first words.
spec fn ones_in(start: Rng, column_count: Int, word_count: Int) -> Int {
  if word_count <= 0 { return 0 }
  ones_in(start, column_count, word_count - 1)
    + tossed_word(start, column_count, word_count - 1).count_ones()
}

spec fn advanced(start: Rng, steps: Int) -> Rng {
  if steps <= 0 { start } else { step(advanced(start, steps - 1)).1 }
}

// A claim can't edit a generator, so it gets the next word and state from this.
fn step(rng: Rng) -> (u64, Rng) {
  var next = copy rng
  word = next.next()
  (word, next)
}

pub fn CoinMatrix.new(row_count: Size, column_count: Size, seed: Int) -> CoinMatrix {
  claim result.row_count() == row_count and result.column_count == column_count

  var firsts = List.filled(row_count.ceil_div(part_rows), random.new(seed))
  if firsts.size > 1 {
    leap = Leap(column_count.ceil_div(word_bits), part_bits)
    for at in 1..firsts.size { firsts[at] = leap.after(firsts[at - 1]) }
  }

  parts = parallel.filled_by(firsts.size, at => {
    CoinMatrix.tossed_by(firsts[at], min(row_count - at * part_rows, part_rows), column_count)
  })

  var starts = List<Rng>(), one_count = 0
  starts.reserve_exact(row_count)
  for at, part in parts {
    invariant starts.size == min(at * part_rows, row_count)

    starts.extend(part.starts)
    one_count += part.one_count
  }

  CoinMatrix { column_count, one_count, starts }
}

fn CoinMatrix.tossed_by(first: Rng, row_count: Size, column_count: Size) -> CoinMatrix {
  claim result.row_count() == row_count and result.column_count == column_count

  var rng = copy first, starts = List<Rng>(), one_count = 0
  for row in 0..row_count {
    invariant starts.size == row and one_count == ones_in_rows(starts, column_count)

    starts.push(rng)
    one_count += count_row(edit rng, column_count)
  }

  CoinMatrix { column_count, one_count, starts }
}

fn count_row(edit generator: Rng, column_count: Size) -> Int {
  claim result == ones_in(old generator, column_count, column_count.ceil_div(word_bits))

  var rng = copy generator, count = 0
  for place in 0..column_count.ceil_div(word_bits) {
    invariant rng == advanced(generator, place) and count == ones_in(generator, column_count, place)

    count += toss(edit rng, column_count - place * word_bits).count_ones()
  }

  generator = rng
  count
}

// Returns the next word of a row that has `room` columns left.
inline fn toss(edit rng: Rng, room: Int) -> u64 {
  require room > 0
  claim result == step(old rng).0 >> max(word_bits - room, 0) and rng == step(old rng).1

  word = rng.next()
  if room < word_bits { word >> (word_bits - room) } else { word }
}

pub fn CoinMatrix.row_count(self) -> Size { @starts.size }

pub fn CoinMatrix.row(self, row: Int) -> List<u64> {
  claim result.size == @column_count.ceil_div(word_bits)
  claim every place, word in result {
    word == @word(row, place) and fits(word, place, @column_count)
  }

  var rng = copy @starts[row], words = List.filled(@column_count.ceil_div(word_bits), u64(0))
  for place in 0..words.size {
    invariant rng == advanced(@starts[row], place)
    invariant every done in 0..place {
      words[done] == @word(row, done) and fits(words[done], done, @column_count)
    }

    words[place] = toss(edit rng, @column_count - place * word_bits)
  }

  words
}

pub fn CoinMatrix.packed(self) -> BitMatrix {
  BitMatrix(@row_count(), @column_count, (row, edit draft) => {
    for place, word in @row(row) { each_bit(word, bit => draft.flip(place * word_bits + bit)) }
  })
}

// Says whether every column has two entries or more. The first few dozen rows nearly always show
// it.
pub fn CoinMatrix.has_every_column_twice(self) -> Bool {
  var once = List.filled(@column_count.ceil_div(word_bits), u64(0)), twice = copy once
  for row in 0..@row_count() {
    for place, word in @row(row) {
      twice[place] |= once[place] & word
      once[place] |= word
    }

    if twice.sum(word => word.count_ones()) == @column_count { return true }
  }

  false
}

pub fn CoinMatrix.reader(self) -> StripReader {
  claim result.matrix == self and result.strip == 0

  StripReader {
    matrix: proof_only(self),
    strip: 0,
    column_count: @column_count,
    generators: @starts,
  }
}

// Sets each row's chunk of a strip, which has to be the next. The last is padded with zeros.
pub fn StripReader.read(edit self, strip: Int, edit chunks: [Chunk]) {
  require strip == @strip, chunks.size == @generators.size
  claim @matrix == old @matrix and @strip == strip + 1
  claim every row, chunk in chunks {
    every k in 0..chunk_words {
      word_of(chunk, k) == @matrix.word(row, strip * chunk_words + k)
    }
  }

  starts: ProofOnly<List<Rng>> = proof_only(@matrix.starts)
  column_count = @column_count
  edit generators = @generators[..]
  parallel.each_index(chunks.size, row => {
    invariant every done in 0..row {
      is_read(starts[done], column_count, strip, chunks[done], generators[done])
    }

    toss_chunk(starts, row, column_count, strip, edit chunks[row], edit generators[row])
  })

  @strip += 1
}

// The chunk is a row's part of this strip, and the generator has moved past it.
spec fn is_read(start: Rng, column_count: Size, strip: Int, chunk: Chunk, rng: Rng) -> Bool {
  rng == advanced(start, min((strip + 1) * chunk_words, column_count.ceil_div(word_bits)))
    and every k in 0..chunk_words {
      word_of(chunk, k) == tossed_word(start, column_count, strip * chunk_words + k)
    }
}

inline fn toss_chunk(
  starts: ProofOnly<List<Rng>>,
  row: Size,
  column_count: Size,
  strip: Size,
  edit chunk: Chunk,
  edit generator: Rng,
) {
  proved require row < starts.size
  proved require generator
    == advanced(starts[row], min(strip * chunk_words, column_count.ceil_div(word_bits)))
  claim is_read(starts[row], column_count, strip, chunk, generator)

  spec start = starts[row]
  var rng = copy generator
  first = strip * chunk_words
  chunk = zero_chunk
  for at in 0..(column_count.ceil_div(word_bits) - first).clamp(0, chunk_words) {
    invariant rng == advanced(start, min(first + at, column_count.ceil_div(word_bits)))
    invariant every k in 0..chunk_words {
      word_of(chunk, k) == if k < at { tossed_word(start, column_count, first + k) } else { 0 }
    }

    set_word(edit chunk, at, toss(edit rng, column_count - (first + at) * word_bits))
  }

  generator = rng
}
