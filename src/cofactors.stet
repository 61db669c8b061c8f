// Splits what's left of sieved values into two large primes, many side by side in vectors of
// floats.
//
// A Fermat test drops the primes, and Pollard's rho method splits the rest. Both give up on a
// number now and then, which only loses a relation.
import ./residues { Lane, Residues, block_size, by_lane }

// Residues modulo a smaller number stay exact, even though they aren't fully reduced.
pub const max_bits = 49

// The rho method takes a greatest common divisor after each round. If that has both factors, it
// looks back through the round's legs for the one in which the first turned up.
const leg_steps = 8
const round_legs = 64
const max_rounds = 32

// Where the walk modulo one of the numbers has got to. `product` has its distances from `mark`.
data Walk { at: Size, number: F64, place: F64 = 2.0, mark: F64 = 2.0, product: F64 = 1.0 }

type Moduli { numbers: Residues, reciprocals: Residues }

inline fn Moduli.new(number: fn(Lane) -> F64) -> Moduli {
  numbers = by_lane(number)
  Moduli { numbers, reciprocals: by_lane(k => 1.0 / numbers[k]) }
}

// A product is too long for a float, so the part that's rounded off is added back at the end.
inline fn Moduli.times(self, a: Residues, b: Residues) -> Residues {
  by_lane(k => {
    high = a[k] * b[k]
    (high * @reciprocals[k]).round_half_even().mul_add(-@numbers[k], high)
      + a[k].mul_add(b[k], -high)
  })
}

// Returns a divisor of each number that it can split. The numbers have to be odd, and above 1.
pub fn divisors(numbers: [u64]) -> List<u64?> {
  require every number in numbers { number < u64(1) << max_bits }

  var walks = List<Walk>(), found = List<u64?>.filled(numbers.size, none)
  for start in 0..numbers.size by block_size {
    block = numbers[start..].first_items(block_size)
    powers = fermat_powers(block)
    for k, number in block {
      if powers[k] != 1.0 { walks.push(Walk { at: start + k, number: F64(number) }) }
    }
  }

  var products = [[0.0; block_size]; round_legs]
  for round in 1..=max_rounds {
    for start in 0..walks.size by block_size {
      edit block = walks[start..].first_items(block_size)
      walk_round(edit block, edit products)
      for k, edit walk in block {
        found[walk.at] = first_common_divisor(numbers[walk.at], products, k)

        // As in Brent's method, the mark moves up each time that the walk has doubled in length.
        if round.is_power_of_two() { walk.mark = walk.place }
      }
    }

    walks.retain(walk => found[walk.at] is none)
  }

  for at, number in numbers {
    if found[at] == number { found[at] = none }
  }

  found
}

// Returns 2 to the power of each number minus 1, which is 1 modulo a prime. Any spare lanes repeat
// the last number.
simd fn fermat_powers(numbers: [u64]) -> Residues {
  var exponents = [u64(0); block_size]
  for k in 0..block_size { exponents[k] = numbers[min(k, numbers.size - 1)] & ~u64(1) }

  moduli = Moduli(k => F64(exponents[k]) + 1.0)
  var power = [1.0; block_size]
  for place in reverse 0..max_bits {
    bit = u64(1) << place
    power = moduli.times(power, by_lane(k => if exponents[k] & bit != 0 {
      2.0 * power[k]
    } else {
      power[k]
    }))
  }

  moduli.times(power, [1.0; block_size])
}

// Sets each of `products` to the walks' products after that leg.
simd fn walk_round(edit walks: [Walk], edit products: [Residues; round_legs]) {
  last = walks.size - 1
  (moduli, mark) = (Moduli(k => walks[min(k, last)].number), by_lane(k => walks[min(k, last)].mark))
  var place = by_lane(k => walks[min(k, last)].place)
  var product = by_lane(k => walks[min(k, last)].product)
  for leg in 0..round_legs {
    for _ in 0..leg_steps {
      square = moduli.times(place, place)
      place = by_lane(k => square[k] + 1.0)
      product = moduli.times(product, by_lane(k => place[k] - mark[k]))
    }

    products[leg] = product
  }

  // An array that's indexed by data stays in memory, so this indexes a copy, and lets the loop
  // above keep `place` in registers.
  places = copy place
  for k, edit walk in walks {
    (walk.place, walk.product) = (places[k], products[round_legs - 1][k])
  }
}

fn first_common_divisor(number: u64, products: [Residues], lane: Int) -> u64? {
  divisor = common_divisor(number, products[products.size - 1][lane])
  if divisor == 1 { return none }
  if divisor < number { return divisor }
  leg = products.partition_point(product => common_divisor(number, product[lane]) == 1)
  common_divisor(number, products[leg][lane])
}

fn common_divisor(number: u64, residue: F64) -> u64 {
  number.gcd(u64(residue.abs().to_int() else panic("a residue isn't a whole number")))
}
