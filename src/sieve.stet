// Sieves a family of polynomials for values that are products of small primes.
//
// Each prime adds its logarithm at the positions whose values it divides. Only the few positions
// whose totals come near the logarithm of a value are then factored.
import ./bit_matrix { each_bit }
import ./factor_base { FactorBase }
import ./natural { Natural }
import ./parameters { Parameters, base_step }
import ./polynomials { Family }
import ./relations { Relation }

// Totals are searched in blocks of this many, so a width has to be a multiple of it.
const scan_block = 64

// A hit that's past the interval goes to one of this many spare totals, which saves a branch. With
// only one, each addition would wait for the last.
const spare_totals = 64

// The sieve's totals leave out repeated factors and a's primes, and its logarithms are rounded.
const unseen_bits = 4

// The primes from `start` to `end` each hit the interval `sure_hits` times, or once more.
type Band { start: Size, end: Size, sure_hits: Size }

// The first `skipped_count` primes aren't sieved. Prime i divides a u32 just when that number times
// `inverses[i]` wraps around to at most `quotient_limits[i]`.
pub type Sieve {
  pub readonly base: FactorBase,
  pub readonly width: Size,
  pub readonly large_limit: Int,
  slack_bits: Int,
  skipped_count: Size,
  bands: List<Band>,
  logs: List<u8>,
  inverses: List<u32>,
  quotient_limits: List<u32>,
}

pub data Harvest { relations: List<Relation>, polynomial_count: Int }

pub fn Sieve.new(take base: FactorBase, parameters: Parameters) -> Sieve {
  require base.primes.size % base_step == 0, parameters.width % scan_block == 0

  // What's left of a value after the base's primes is itself a prime, if it's below the square.
  require parameters.large_factor <= base.largest_prime()

  skipped_count = base.primes.partition_point(prime => prime < parameters.skip_limit)
  var bands = List<Band>(), start = skipped_count
  for run in base.primes[skipped_count..].chunks_by(prime => parameters.width / prime) {
    bands.push(Band { start, end: start + run.size, sure_hits: parameters.width / run[0] })
    start += run.size
  }

  Sieve {
    width: parameters.width,
    large_limit: base.largest_prime() * parameters.large_factor,
    slack_bits: parameters.slack_bits,
    skipped_count,
    bands,
    logs: base.primes.map(prime => u8(rounded(F64(prime).log2()))),
    inverses: base.primes.map(prime => wrapping_inverse(prime)),
    quotient_limits: base.primes.map(prime => u32.max_value() / prime),
    base,
  }
}

// An odd number is its own inverse to 3 bits, and each of Newton's steps doubles that.
fn wrapping_inverse(odd: u32) -> u32 {
  var inverse = odd
  for _ in 0..4 { inverse = inverse *% (2 -% odd *% inverse) }
  inverse
}

fn rounded(bits: F64) -> Int { bits.round().to_int() else panic("a logarithm isn't finite") }

// Sieves every polynomial whose a is the product of these members of the base.
pub fn Sieve.harvest(self, members: [Int]) -> Harvest {
  var family = Family(@base, members, @width)
  threshold = @threshold(family.a)

  // A prime of a or of the multiplier doesn't have two different hits.
  var logs = copy @logs
  for member in members { logs[member] = 0 }
  for at, root in @base.square_roots {
    if root == 0 { logs[at] = 0 }
  }

  var totals = List.filled(@width + spare_totals, u8(0)), positions = List<Int>()
  var found = List<Relation>()
  loop {
    totals.fill(0)
    for band in @bands { @add_logs(edit totals, band, family, logs) }
    find_reaching(totals[..@width], threshold, edit positions)
    for position in positions {
      if @relation_at(family, members, position, totals[position]) is some(relation) {
        found.push(relation)
      }
    }

    if not family.advance(@base) { break }
  }

  Harvest { relations: found, polynomial_count: family.size() }
}

// A value is largest at the ends of the interval or in its middle, and 8a is known to divide it.
fn Sieve.threshold(self, a: Natural) -> u8 {
  at_end = a.times_word(u64(@width)).to_power(2).distance(@base.scaled)
  value_bits = max(at_end.log2(), @base.scaled.log2()) - a.log2() - 3.0

  // A small number's values can be so small that every position is worth trying.
  u8(max(rounded(value_bits - F64(@large_limit).log2()) - @slack_bits, 0))
}

// Most of the time goes here. A total stays below 256, as a value has fewer bits than that.
fn Sieve.add_logs(self, edit totals: [u8], band: Band, family: Family, logs: [u8]) {
  for at in band.start..band.end {
    (prime, log) = (Int(@base.primes[at]), logs[at])
    var first = Int(family.first_hits[at]), second = Int(family.second_hits[at])
    for _ in 0..band.sure_hits {
      totals[first] = totals[first] +% log
      totals[second] = totals[second] +% log
      first += prime
      second += prime
    }

    spare = @width + (at & (spare_totals - 1))
    totals[min(first, spare)] = totals[min(first, spare)] +% log
    totals[min(second, spare)] = totals[min(second, spare)] +% log
  }
}

// Replaces `positions` with those whose totals are at least the threshold.
simd fn find_reaching(totals: [u8], threshold: u8, edit positions: List<Int>) {
  positions.clear()
  var start: Size = 0
  while start + scan_block <= totals.size {
    var reaching: u64 = 0
    for k in 0..scan_block {
      reaching |= if totals[start + k] >= threshold { u64(1) << k } else { 0 }
    }

    each_bit(reaching, k => positions.push(start + k))
    start += scan_block
  }
}

// Factors the value at a position, unless it has more than one large prime, or one that's too
// large.
fn Sieve.relation_at(self, family: Family, members: [Int], position: Size, total: u8) -> Relation? {
  root = family.root_at(position)
  square = root.times(root)
  value = square.distance(@base.scaled)
  twos = value.trailing_zeros()
  var rest = value.shifted_right(twos).quotient(family.a), factors = List.filled(twos, 2)

  // Most positions can be dropped as soon as the skipped primes are known.
  @each_hit(family, position, 0, @skipped_count, prime => remove(edit rest, prime, edit factors))
  if rest.bit_width() > total + @large_limit.bit_width() + unseen_bits { return none }

  @each_hit(family, position, @skipped_count, @base.primes.size, prime => {
    remove(edit rest, prime, edit factors)
  })

  // Each of a's primes was divided out once with a, and may divide the value again.
  for member in members {
    factors.push(@base.primes[member])
    remove(edit rest, @base.primes[member], edit factors)
  }

  if not rest.is_below(Natural(u64(@large_limit))) { return none }
  if not rest.is_one() { factors.push(Int(rest.limb(0))) }
  if square.is_below(@base.scaled) { factors.push(-1) }
  factors.sort()
  Relation { root, factors }
}

fn remove(edit rest: Natural, prime: u32, edit factors: List<Int>) {
  factors.grow_by(rest.divide_out(prime), Int(prime))
}

// Calls `visit` with each of the base's primes from `start` to `end` that hits the position.
fn Sieve.each_hit(self, family: Family, position: Size, start: Size, end: Size, visit: fn(u32)) {
  for block in start.round_down(base_step)..end by base_step {
    each_bit(@hit_mask(family, u32(position), block), k => {
      if start <= block + k < end { visit(@base.primes[block + k]) }
    })
  }
}

// Has a bit for each prime in a block, which says whether it hits the position.
simd fn Sieve.hit_mask(self, family: Family, position: u32, block: Size) -> u32 {
  end = block + base_step
  (primes, inverses, limits) =
    (@base.primes[block..end], @inverses[block..end], @quotient_limits[block..end])
  (firsts, seconds) = (family.first_hits[block..end], family.second_hits[block..end])
  var mask: u32 = 0
  for k in 0..base_step {
    first = (position +% primes[k] -% firsts[k]) *% inverses[k]
    second = (position +% primes[k] -% seconds[k]) *% inverses[k]
    mask |= if min(first, second) <= limits[k] { u32(1) << k } else { 0 }
  }

  mask
}
