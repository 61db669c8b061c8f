// Turns relations into a matrix of parities, and a dependency into congruent squares.
import ./bit_matrix { BitMatrix }
import ./natural { Natural, divides }
import ./relations { Relation }

// x^2 = y^2 modulo the number, and `divisor` is the greatest common divisor of it and x - y.
pub data Congruence { x: Natural, y: Natural, divisor: Natural }

// The columns are for -1, 2 and the odd primes of the base.
pub fn column_count(odd_primes: [u32]) -> Size { odd_primes.size + 2 }

// Has a row for each relation, with a bit for each factor whose exponent is odd.
pub fn parity_matrix(relations: [Relation], odd_primes: [u32]) -> BitMatrix {
  var columns = Map.of_pairs([(i32(-1), u32(0)), (2, 1)])
  for at, prime in odd_primes { columns[i32(prime)] = u32(at + 2) }

  BitMatrix(relations.size, column_count(odd_primes), (row, edit draft) => {
    factors = relations[row].factors[..]
    var at: Size = 0
    while at < factors.size {
      if at + 1 < factors.size and factors[at + 1] == factors[at] {
        at += 2
      } else {
        draft.flip(columns.get(factors[at]) else panic("a large prime wasn't paired"))
        at += 1
      }
    }
  })
}

// The sum of one factor's exponents, in the relations that the rows pick out.
pub spec fn exponent_sum(relations: [Relation], rows: [u32], factor: i32) -> Int {
  rows.sum(row => if row < relations.size { relations[row].factors.count_of(factor) } else { 0 })
}

// Returns each factor's exponent in the product of these relations, or none unless all are even.
fn even_exponents(relations: [Relation], rows: [u32]) -> Map<i32, Int>? {
  claim if result is some(exponents) {
    every factor: i32 {
      exponent_sum(relations, rows, factor) == (exponents.get(factor) else 0)
        and (exponents.get(factor) else 0) % 2 == 0
    }
  }

  var exponents = Map<i32, Int>()
  for row in rows {
    for factor in relations[row].factors { exponents.get_or_insert(factor, 0) += 1 }
  }

  if exponents.all((_, exponent) => exponent % 2 == 0) { exponents } else { none }
}

// Returns the square root of a product whose exponents are even, apart from its sign. It takes one
// bit of every exponent at a time, and gathers the factors that have it into words.
fn square_root(exponents: Map<i32, Int>, number: Natural) -> Natural {
  var root = Natural(1), bits = 0
  for _, exponent in exponents { bits = max(bits, exponent.bit_width()) }
  for bit in reverse 1..bits {
    root = root.times_modulo(root, number)
    var word: u64 = 1
    for factor, exponent in exponents {
      if (exponent >> bit) & 1 == 0 { continue }
      size = u64(factor.abs())
      if word.mul_high(size) != 0 { (root, word) = (root.times_word(word).modulo(number), 1) }
      word *= size
    }

    root = root.times_word(word).modulo(number)
  }

  root
}

// The rows have to be a dependency of the relations' parity matrix.
pub fn congruence(number: Natural, relations: [Relation], rows: [u32]) -> Congruence {
  claim every factor: i32 { exponent_sum(relations, rows, factor) % 2 == 0 }
  claim number.value() > 0
    and result.x.value() * result.x.value() % number.value()
      == result.y.value() * result.y.value() % number.value()
  claim divides(result.divisor.value(), number.value())

  exponents = even_exponents(relations, rows) else panic("a dependency has an odd exponent")
  y = square_root(exponents, number)
  var x = Natural(1)
  for row in rows { x = x.times_modulo(relations[row].root, number) }
  if x.times_modulo(x, number) != y.times_modulo(y, number) { panic("a relation is false") }

  Congruence { x, y, divisor: number.gcd(x.distance(y)) }
}

// It doesn't if x is y or -y.
pub fn Congruence.splits(self, number: Natural) -> Bool {
  not @divisor.is_one() and @divisor != number
}
