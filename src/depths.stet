// How much effort a search takes to reach each depth, and how deep a piece is searched.

// Trial division has found every shorter prime.
pub const min_depth = 5
pub const max_depth = 40

// A depth is the number of digits in the primes that are looked for.
pub type Depth = Int where min_depth <= it <= max_depth
pub type SearchDigits = Int where 0 <= it <= max_depth

const default_digits = 20
const max_default_length = 200

// This much work takes about two seconds on README's machine.
const long_work = 100_000_000_000

// Gives a depth's count of curves, and their B1. Together with the rows above it, each row expects
// three finds of a prime near 10^depth, so it misses one in twenty. That's by Dickman's function,
// for an order that's as smooth as a number 23 times smaller.
pub table effort(depth: Depth) -> (Size, Size) {
  5  => (32, 30)
  6  => (32, 30)
  7  => (32, 30)
  8  => (32, 30)
  9  => (32, 80)
  10 => (32, 160)
  11 => (32, 300)
  12 => (32, 560)
  13 => (32, 1100)
  14 => (32, 2000)
  15 => (32, 3800)
  16 => (64, 3800)
  17 => (64, 5300)
  18 => (96, 6700)
  19 => (128, 9500)
  20 => (128, 16_000)
  21 => (192, 18_000)
  22 => (224, 28_000)
  23 => (288, 34_000)
  24 => (352, 48_000)
  25 => (416, 67_000)
  26 => (480, 94_000)
  27 => (576, 130_000)
  28 => (704, 160_000)
  29 => (896, 210_000)
  30 => (1056, 280_000)
  31 => (1248, 390_000)
  32 => (1472, 490_000)
  33 => (1792, 660_000)
  34 => (2048, 850_000)
  35 => (2496, 1_100_000)
  36 => (3008, 1_400_000)
  37 => (3584, 1_800_000)
  38 => (4064, 2_500_000)
  39 => (4800, 3_200_000)
  40 => (5632, 3_800_000)
}

// Returns how many digits to search a composite piece to, if it has `length` digits.
pub fn limit(length: Size, can_sieve: Bool, given: SearchDigits?) -> SearchDigits {
  claim if given is some(digits) { result <= digits and (can_sieve or result == digits) }
  claim if given is none and not can_sieve and length <= 200 { result == 20 }

  // Only asking for no search gets none.
  claim (result == 0) == (given == 0)

  if can_sieve { return min(before_sieving(length), given else max_depth) }
  given else default_for(length)
}

// This takes about a tenth of the sieve's time, by timing from 60 digits to 100.
fn before_sieving(length: Size) -> Depth { ((3 * length - 85) / 8).clamp(min_depth, max_depth) }

// A longer piece gets no more work than one of `max_default_length` digits.
fn default_for(length: Size) -> Depth {
  if length <= max_default_length { return default_digits }

  allowed = steps_through(default_digits) * step_work(max_default_length) / step_work(length)
  var depth: Depth = default_digits
  while depth > min_depth and steps_through(depth) > allowed { depth -= 1 }
  depth
}

// A long depth shows its progress.
pub fn is_long(depth: Depth, length: Size) -> Bool { steps(depth) > long_work / step_work(length) }

// A depth's time is in proportion to its steps, times the work of one on a piece of that length.
// Setting up a curve's stages counts for about 30, which matters at the first depths.
fn steps(depth: Depth) -> Int {
  (curve_count, b1) = effort(depth)
  curve_count * (b1 + 30)
}

fn step_work(length: Size) -> Int { (length + 40) * (length + 40) }

fn steps_through(depth: Depth) -> Int {
  var total = 0
  for each in min_depth..=depth { total += steps(each) }
  total
}
