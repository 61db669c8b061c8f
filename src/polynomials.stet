// The polynomials of the self-initializing quadratic sieve.
//
// At position x of the interval, a polynomial's root is |2a * x - offset|, and its value is that
// root squared minus the scaled number. The offset is odd, and its square is the scaled number
// modulo a, so 8a divides every value. When a is a product of s primes from the base, there are
// 2^(s - 1) such offsets, and stepping from one to the next takes just an addition for each prime.
import arrays
import ./factor_base { FactorBase }
import ./natural { Natural }
import ./residues { Moduli, Residues, block_size, by_lane }
import ./small_primes { residue }

// The polynomials that share one value of a, and the one that's being sieved.
//
// The offset is a constant plus or minus each of the `terms`, and `index` picks the signs by a Gray
// code. The base's prime i divides the values at `first_hits[i]` and `second_hits[i]`, and every
// prime's length after them. Changing the sign of term j moves both by `moves[j][i]`. For a's own
// primes, all of those are 0.
pub type Family {
  pub readonly a: Natural,
  pub readonly first_hits: List<u32>,
  pub readonly second_hits: List<u32>,
  offset: Natural,
  terms: List<Natural>,
  moves: List<List<u32>>,
  index: Size,
}

// `members` are the positions in the base of a's primes, none of which may divide the multiplier.
// The values are smallest around the middle of an interval of this width.
pub fn Family.new(base: FactorBase, members: [Int], width: Size) -> Family {
  require 0 < members.size < width

  var a = Natural(1)
  for member in members { a = a.times_word(base.primes[member]) }
  weights = members.map(member => weight(base, a, member))
  terms = List.filled_by(members.size, j => {
    a.divide_by_word(base.primes[members[j]]).0.times_word(u64(weights[j]))
  })

  var offset = a.times_word(u64(width)), multiple = width
  for each in terms { offset = offset.minus(each) }
  if not offset.has_bit(0) { (offset, multiple) = (offset.minus(a), width - 1) }

  shape = Shape {
    factors: members.map(member => F64(base.primes[member])),
    weights: weights.map(each => F64(each)),
    multiple: F64(multiple),
  }

  var first_hits = List<u32>(), second_hits = List<u32>()
  var moves = List.filled(terms.size - 1, List<u32>())
  var block_moves = List.filled(terms.size, [0.0; block_size])
  for start in 0..base.primes.size by block_size {
    moduli = Moduli(base.primes[start..start + block_size])
    roots = residues.of(base.square_roots[start..start + block_size])
    (firsts, seconds) = shape.place(moduli, roots, edit block_moves)
    first_hits.extend(whole(firsts))
    second_hits.extend(whole(seconds))
    for j, edit each in moves { each.extend(whole(block_moves[j])) }
  }

  Family { a, first_hits, second_hits, offset, terms, moves, index: 0 }
}

simd fn whole(values: Residues) -> [u32; block_size] {
  arrays.map(values, value => u32(value.to_int_clamped(0, residues.prime_limit)))
}

// A term is a square root of the scaled number modulo one of a's primes, which the others all
// divide. Returns how many times their product it is.
fn weight(base: FactorBase, a: Natural, member: Int) -> Int {
  prime = Int(base.primes[member])
  others = a.divide_by_word(u64(prime)).0
  small_primes.inverse(residue(others, prime), prime) * base.square_roots[member] % prime
}

// A family in small numbers, so that finding its hits takes no multiword arithmetic. a is the
// product of the factors, and the first offset is a * (multiple - the sum of weight / factor).
type Shape { factors: List<F64>, weights: List<F64>, multiple: F64 }

// Solves 2a * x - offset = ±square_root modulo a block of primes, for the first offset. It also
// sets how far each term moves those hits.
simd fn Shape.place(
  self,
  moduli: Moduli,
  square_roots: Residues,
  edit moves: [Residues],
) -> (Residues, Residues) {
  // One inverse serves for every factor. Until it's known, `moves` has the products before each.
  var product = [2.0; block_size]
  for j, factor in @factors {
    moves[j] = product
    product = moduli.scaled(product, factor)
  }

  var inverse = moduli.inverse(product), total = [@multiple; block_size]
  spread = moduli.times(inverse, square_roots)
  for j in reverse 0..@factors.size {
    move = moduli.scaled(moduli.times(inverse, moves[j]), @weights[j])
    total = by_lane(k => total[k] - move[k])
    moves[j] = moduli.positive(move)
    inverse = moduli.scaled(inverse, @factors[j])
  }

  // With every factor taken out, the inverse is that of 2.
  middle = moduli.times(moduli.reduced(total), inverse)
  (
    moduli.positive(moduli.reduced(by_lane(k => middle[k] + spread[k]))),
    moduli.positive(moduli.reduced(by_lane(k => middle[k] - spread[k]))),
  )
}

// The last term keeps its sign, since changing every sign would give the same values again.
pub fn Family.size(self) -> Int { 1 << @moves.size }

// Steps to the next polynomial, or returns false if this is the last.
pub fn Family.advance(edit self, base: FactorBase) -> Bool {
  if @index + 1 == @size() { return false }

  @index += 1
  changed = @index.trailing_zeros()
  is_up = (@index >> (changed + 1)) & 1 == 0
  change = @terms[changed].times_word(2)
  @offset = if is_up { @offset.plus(change) } else { @offset.minus(change) }
  move_hits(edit @first_hits, @moves[changed], base.primes, is_up)
  move_hits(edit @second_hits, @moves[changed], base.primes, is_up)
  true
}

pub fn Family.root_at(self, position: Size) -> Natural {
  @a.times_word(u64(2 * position)).distance(@offset)
}

// Adds or subtracts modulo each prime. Of the two candidates, the wrong one is too large or has
// wrapped around, so the smaller is right.
simd fn move_hits(edit hits: [u32], moves: [u32], primes: [u32], is_up: Bool) {
  require moves.size == hits.size, primes.size == hits.size

  for at in 0..hits.size {
    moved = hits[at] +% if is_up { moves[at] } else { primes[at] -% moves[at] }
    hits[at] = min(moved, moved -% primes[at])
  }
}
