// Turns relations into a matrix of parities, and a dependency into congruent squares.
import ./bit_matrix { BitMatrix }
import ./natural { Natural }
import ./relations { Relation }

// x^2 = y^2 modulo the number, and `divisor` is the greatest common divisor of it and x - y.
pub data Congruence { x: Natural, y: Natural, divisor: Natural }

// The columns are for -1, 2 and the odd primes of the base.
pub fn column_count(odd_primes: [u32]) -> Size { odd_primes.size + 2 }

// Has a row for each relation, with a bit for each factor whose exponent is odd.
pub fn parity_matrix(relations: [Relation], odd_primes: [u32]) -> BitMatrix {
  var columns = Map.of_pairs([(i32(-1), u32(0)), (2, 1)])
  for at, prime in odd_primes { columns[i32(prime)] = u32(at + 2) }

  BitMatrix(relations.size, column_count(odd_primes), (row, edit draft) => {
    factors = relations[row].factors[..]
    var at: Size = 0
    while at < factors.size {
      if at + 1 < factors.size and factors[at + 1] == factors[at] {
        at += 2
      } else {
        draft.flip(columns.get(factors[at]) else panic("a large prime wasn't paired"))
        at += 1
      }
    }
  })
}

// The sum of one factor's exponents, in the relations that the rows pick out.
pub spec fn exponent_sum(relations: [Relation], rows: [u32], factor: i32) -> Int {
  rows.sum(row => if row < relations.size { relations[row].factors.count_of(factor) } else { 0 })
}

// Returns the factors of the square root of these relations' product, or none unless every
// factor's exponents sum to an even number.
fn halved_factors(relations: [Relation], rows: [u32]) -> List<i32>? {
  tested claim if result is some(half) {
    every factor: i32 {
      exponent_sum(relations, rows, factor) == 2 * half.count_of(factor)
    }
  }

  var factors = List<i32>()
  for at, row in rows {
    invariant every factor: i32 {
      factors.count_of(factor) == exponent_sum(relations, rows[..at], factor)
    }

    factors.extend(relations[row].factors)
  }

  factors.sort()
  if factors.size % 2 == 1 { return none }

  var half = List<i32>()
  for pair in 0..factors.size / 2 {
    invariant every factor: i32 {
      factors[..2 * pair].count_of(factor) == 2 * half.count_of(factor)
    }

    if factors[2 * pair] != factors[2 * pair + 1] { return none }
    half.push(factors[2 * pair])
  }

  half
}

// The rows have to be a dependency of the relations' parity matrix.
pub fn congruence(number: Natural, relations: [Relation], rows: [u32]) -> Congruence {
  tested claim every factor: i32 { exponent_sum(relations, rows, factor) % 2 == 0 }

  half = halved_factors(relations, rows) else panic("a dependency has an odd exponent")

  // The sign of y doesn't change its square.
  var x = Natural(1), y = Natural(1)
  for row in rows { x = x.times_modulo(relations[row].root, number) }
  for factor in half { y = y.times_modulo(Natural(u64(factor.abs())), number) }
  if x.times_modulo(x, number) != y.times_modulo(y, number) { panic("a relation is false") }

  Congruence { x, y, divisor: number.gcd(x.distance(y)) }
}

// It doesn't if x is y or -y.
pub fn Congruence.splits(self, number: Natural) -> Bool {
  not @divisor.is_one() and @divisor != number
}
