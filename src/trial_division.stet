// Divides the small primes out of a number.
import ./natural { Natural }
import ./powers { Power }
import ./small_primes

// Whatever a number's length, it's left with no prime below 2^cleared_bits. The power test counts
// on that, and looks for no smaller base.
pub const cleared_bits = 16

const usual_limit = 1 << cleared_bits

// A number of over 1,000 digits is divided by every prime of up to six. Leaving those to the search
// would cost a long prime test after each split.
const first_long_number: Natural = Natural(10).to_power(1000)
const long_limit = 1_000_000

// These are constants on purpose, though `stet build` notes that the long one is slow to work out.
// That's paid once, in the build, and saves every run on a long number about 8 ms.
const usual_divisors: Divisors = Divisors.below(usual_limit)
const long_divisors: Divisors = Divisors.below(long_limit)

// A long number is divided once by the product of this many primes, and they're tried on what's
// left over.
const batch_size = 128

type Divisors { limit: Size, primes: List<small_primes.SmallModulus>, products: List<Natural> }
  claim every prime in @primes { small_primes.is_prime(prime) }
  claim every at in 1..@primes.size { @primes[at - 1] < @primes[at] }

fn Divisors.below(limit: Size) -> Divisors {
  primes = small_primes.below(limit)
  products = primes.chunks(batch_size).map(batch => {
    var product = Natural(1)
    for prime in batch { product = product.times_word(u64(prime)) }
    product
  })

  Divisors { limit, primes, products }
}

// The number's prime factors below the limit, and what's left of it.
pub data Division { limit: Size, found: List<Power>, rest: Natural }

pub fn divide(number: Natural) -> Division {
  claim every found in result.found { small_primes.is_prime(found.base.value()) }
  claim every at in 1..result.found.size {
    result.found[at - 1].base.value() < result.found[at].base.value()
  }

  divisors = if number.is_below(first_long_number) { usual_divisors } else { long_divisors }
  var factors = List<Power>(), rest = copy number, remainder = Natural(0)
  for at, prime in divisors.primes {
    invariant every found in factors { at > 0 and found.base.value() <= divisors.primes[at - 1] }

    if at % batch_size == 0 { remainder = rest.modulo(divisors.products[at / batch_size]) }
    if small_primes.residue(remainder, prime) == 0 {
      base = Natural(u64(prime))
      exponent = rest.divide_out(base)
      factors.push(Power { base, exponent })
    }
  }

  Division { limit: divisors.limit, found: factors, rest }
}
