// Facts about the words that a matrix keeps, and their places.
part of bit_matrix

// The words from `start` on are just those of a row that have since been cleared, in order.
spec fn are_moved(places: [u32], words: [u64], start: Int, was: [u64], now: [u64]) -> Bool {
  places.size == words.size
    and now.size == was.size
    and rise(places, start, places.size)
    and (every at in start..words.size {
      places[at] < was.size and words[at] == was[places[at]] and words[at] != 0
    })
    and every place, word in now {
      word == was[place] or (word == 0 and any at in start..places.size { places[at] == place })
    }
}

proof fn lowest_bit(word: u64) {
  require word != 0
  claim word.trailing_zeros() < 64 and has_bit(word, word.trailing_zeros())
  claim every k in 0..64 {
    if k < word.trailing_zeros() { not has_bit(word, k) }
  }

  claim every k in 0..64 {
    has_bit(word & (word - 1), k) == (has_bit(word, k) and k != word.trailing_zeros())
  }
}

// The sum of the kept words from `start` to `end` that have this place.
spec fn BitMatrix.word_at(self, start: Int, end: Int, place: Int) -> u64 {
  if not (0 <= start < end <= min(@words.size, @places.size)) { return 0 }
  @word_at(start, end - 1, place) ^ if @places[end - 1] == place { @words[end - 1] } else { 0 }
}

proof fn all_rise(places: [u32], start: Int, end: Int) {
  require rise(places, start, end)
  claim every j in start..end {
    every i in start..j { places[i] < places[j] }
  }

  if start < end { all_rise(places, start, end - 1) }
}

proof fn missing_word_is_zero(matrix: BitMatrix, start: Int, end: Int, place: Int) {
  require 0 <= start, end <= matrix.places.size
  require every at in start..end { matrix.places[at] != place }
  claim matrix.word_at(start, end, place) == 0
}

proof fn one_more_word(matrix: BitMatrix, start: Int, at: Int, place: Int) {
  require 0 <= start <= at < matrix.places.size
  require every before in start..at { matrix.places[before] < matrix.places[at] }
  claim matrix.word_at(start, at + 1, place)
    == if place == matrix.places[at] { matrix.words[at] } else { matrix.word_at(start, at, place) }

  missing_word_is_zero(matrix, start, at, matrix.places[at])
}

// The words from `middle` on have other places, so they add nothing to this one's columns.
proof fn word_has_entries(matrix: BitMatrix, start: Int, middle: Int, end: Int, place: Int) {
  require 0 <= start <= middle <= end <= matrix.places.size, place >= 0
  require every at in middle..end { matrix.places[at] != place }
  claim every bit in 0..word_bits {
    has_bit(matrix.word_at(start, middle, place), bit)
      == matrix.words_have(start, end, place * word_bits + bit)
  }

  if start < end {
    word_has_entries(matrix, start, min(middle, end - 1), end - 1, place)
  }
}
