// Chooses the primes that make up each family's leading coefficient, a.
import random
import ./factor_base { FactorBase }

// How many places either side of the ideal prime the choice starts with.
const initial_reach = 12

// `usable` has the positions in the base of the primes that don't divide the multiplier, and `bits`
// has their logarithms.
pub type Chooser {
  usable: List<Int>,
  bits: List<F64>,
  target_bits: F64,
  prime_count: Size,
  used: Set<List<Int>>,
  rng: random.Rng,
}

// a's primes have about `preferred_bits` each, or a little less. Larger ones leave fewer
// polynomials in a family, and smaller ones are missed more by the sieve.
pub fn Chooser.new(base: FactorBase, width: Size, preferred_bits: F64, seed: Int) -> Chooser {
  usable = List.filled_by(base.primes.size, at => at).filter(at => base.square_roots[at] != 0)
  bits = usable.map(at => F64(base.primes[at]).log2())

  // With a near sqrt(2 * scaled) / width, the values are as large at the interval's ends as they
  // are negative in its middle.
  target_bits = (base.scaled.log2() + 1.0) / 2.0 - F64(width).log2()
  prime_bits = min(preferred_bits, bits[bits.size / 2])
  needed = (target_bits / prime_bits).ceil().to_int() else panic("the target isn't finite")
  Chooser {
    usable,
    bits,
    target_bits,
    prime_count: max(needed, 2),
    used: Set(),
    rng: random.new(seed),
  }
}

// Returns rising positions in the base, and never the same ones twice.
pub fn Chooser.next_members(edit self) -> List<Int> {
  loop {
    // A small number can use up the products of this many primes, and then takes one more.
    for repeats in 0..4 * @usable.size {
      members = @draw(repeats / 4)
      if members.size == @prime_count and not @used.has(members) {
        @used.add(members)
        return members
      }
    }

    @prime_count += 1
    if @prime_count > @usable.size { panic("the factor base has run out of polynomials") }
  }
}

// The last prime makes up what the others lack. A prime that's drawn twice is only returned once.
fn Chooser.draw(edit self, extra_reach: Size) -> List<Int> {
  ideal_bits = @target_bits / F64(@prime_count)
  var drawn = List<Int>()
  for _ in 1..@prime_count {
    drawn.push(@draw_near(ideal_bits, initial_reach + extra_reach))
  }

  lacking_bits = @target_bits - drawn.sum(at => @bits[at])
  drawn.push(@draw_near(lacking_bits, 1 + extra_reach))
  Set.of(drawn).keys().sorted().map(at => @usable[at])
}

fn Chooser.draw_near(edit self, wanted_bits: F64, reach: Size) -> Int {
  middle = @bits.partition_point(bits => bits < wanted_bits)
  low = max(middle - reach, 0)
  low + @rng.below(min(middle + reach, @bits.size) - low)
}
