// Rewrites a product of powers so that its bases have no common divisor.
import ./natural { Natural }
import ./powers { Power }

// Returns powers with the same product. No two of their bases have a common divisor, and none is 1.
pub fn coprime(powers: [Power]) -> List<Power> {
  var done = List<Power?>(), common_multiple = Natural(1)
  for power in powers {
    // One gcd shows that a base is coprime to all those before it, as most in a long list are.
    shared = common_multiple.gcd(power.base)
    add_coprime(edit done, power, if shared.is_one() { done.size } else { 0 })
    common_multiple = common_multiple.times(power.base.quotient(shared))
  }

  done.filter_map(power => power)
}

// Adds a power whose base is coprime to those before the position `start`. One that it breaks up
// leaves a gap, so that positions stay as they are, and each part can carry on from its own.
fn add_coprime(edit done: List<Power?>, power: Power, start: Size) {
  var waiting: List<(Power, Size)> = [(power, start)]
  while waiting.pop() is some((next, from)) {
    if next.base.is_one() { continue }
    skipped = done[from..].find_where(slot => overlaps(slot, next)) else {
      done.push(next)
      continue
    }

    at = from + skipped
    other = done[at].take() else panic("a gap has no divisor")
    common = other.base.gcd(next.base)
    waiting.push((Power { ..other, base: other.base.quotient(common) }, done.size))
    waiting.push((Power { ..next, base: next.base.quotient(common) }, at))
    waiting.push((Power { base: common, exponent: other.exponent + next.exponent }, done.size))
  }
}

fn overlaps(slot: Power?, power: Power) -> Bool {
  slot is some(other) and not other.base.gcd(power.base).is_one()
}

// Writes the number as a product of powers with coprime bases, such that each divisor is a product
// of powers of those bases too. Just dividing by each in turn would lose what an overlap shows:
// with 6 and 10 as divisors of 30, what's left after the first has no 10 in it.
pub fn split_along(number: Natural, divisors: [Natural]) -> List<Power> {
  // With an exponent of 0, a divisor breaks up the bases and leaves the product as it is. The
  // number goes last, so that it isn't compared with every base again for each divisor.
  coprime(divisors.map(base => Power { base, exponent: 0 }) + [Power { base: number, exponent: 1 }])
}
