// The polynomials of the self-initializing quadratic sieve.
//
// At position x of the interval, a polynomial's root is |2a * x - offset|, and its value is that
// root squared minus the scaled number. The offset is odd, and its square is the scaled number
// modulo a, so 8a divides every value. When a is a product of s primes from the base, there are
// 2^(s - 1) such offsets, and stepping from one to the next takes just an addition for each prime.
import ./factor_base { FactorBase }
import ./natural { Natural }
import ./small_primes { residue }

// The polynomials that share one value of a, and the one that's being sieved.
//
// The offset is a constant plus or minus each of the `terms`, and `index` picks the signs by a Gray
// code. The base's prime i divides the values at `first_hits[i]` and `second_hits[i]`, and every
// prime's length after them. Changing the sign of term j moves both by `moves[j][i]`. For a's own
// primes, all of those are 0.
pub type Family {
  pub readonly a: Natural,
  pub readonly first_hits: List<u32>,
  pub readonly second_hits: List<u32>,
  offset: Natural,
  terms: List<Natural>,
  moves: List<List<u32>>,
  index: Size,
}

// `members` are the positions in the base of a's primes, none of which may divide the multiplier.
// The values are smallest around the middle of an interval of this width.
pub fn Family.new(base: FactorBase, members: [Int], width: Size) -> Family {
  require 0 < members.size < width

  var a = Natural(1)
  for member in members { a = a.times_word(base.primes[member]) }
  terms = members.map(member => term(base, a, member))

  var offset = a.times_word(u64(width))
  for each in terms { offset = offset.minus(each) }
  if not offset.has_bit(0) { offset = offset.minus(a) }

  zeros = List.filled(base.primes.size, u32(0))
  moves = List.filled(terms.size - 1, zeros)
  var family = Family { a, first_hits: zeros, second_hits: zeros, offset, terms, moves, index: 0 }
  for at in 0..base.primes.size {
    if not members.has(at) {
      family.place_prime(at, base.primes[at], base.square_roots[at])
    }
  }

  family
}

// Returns a square root of the scaled number modulo one of a's primes, which the others all divide.
fn term(base: FactorBase, a: Natural, member: Int) -> Natural {
  prime = Int(base.primes[member])
  others = a.divide_by_word(u64(prime)).0
  inverse = small_primes.inverse(residue(others, prime), prime)
  others.times_word(u64(inverse * base.square_roots[member] % prime))
}

// Solves 2a * x - offset = ±square_root, modulo the prime.
fn Family.place_prime(edit self, at: Int, prime: Int, square_root: Int) {
  inverse = small_primes.inverse(2 * residue(@a, prime) % prime, prime)
  offset = residue(@offset, prime)
  @first_hits[at] = u32((offset + square_root) * inverse % prime)
  @second_hits[at] = u32((offset + prime - square_root) * inverse % prime)
  for j in 0..@moves.size {
    @moves[j][at] = u32(2 * residue(@terms[j], prime) * inverse % prime)
  }
}

// The last term keeps its sign, since changing every sign would give the same values again.
pub fn Family.size(self) -> Int { 1 << @moves.size }

// Steps to the next polynomial, or returns false if this is the last.
pub fn Family.advance(edit self, base: FactorBase) -> Bool {
  if @index + 1 == @size() { return false }

  @index += 1
  changed = @index.trailing_zeros()
  is_up = (@index >> (changed + 1)) & 1 == 0
  change = @terms[changed].times_word(2)
  @offset = if is_up { @offset.plus(change) } else { @offset.minus(change) }
  move_hits(edit @first_hits, @moves[changed], base.primes, is_up)
  move_hits(edit @second_hits, @moves[changed], base.primes, is_up)
  true
}

pub fn Family.root_at(self, position: Size) -> Natural {
  @a.times_word(u64(2 * position)).distance(@offset)
}

// Adds or subtracts modulo each prime. Of the two candidates, the wrong one is too large or has
// wrapped around, so the smaller is right.
simd fn move_hits(edit hits: [u32], moves: [u32], primes: [u32], is_up: Bool) {
  require moves.size == hits.size, primes.size == hits.size

  for at in 0..hits.size {
    moved = hits[at] +% if is_up { moves[at] } else { primes[at] -% moves[at] }
    hits[at] = min(moved, moved -% primes[at])
  }
}
