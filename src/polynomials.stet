// The polynomials of the self-initializing quadratic sieve.
//
// At position x of the interval, a polynomial's root is |2a * x - offset|, and its value is that
// root squared minus the scaled number. The offset is odd, and its square is the scaled number
// modulo a, so 8a divides every value. When a is a product of s primes from the base, there are
// 2^(s - 1) such offsets, and stepping from one to the next takes just an addition for each prime.
import ./bit_matrix
import ./factor_base { FactorBase, Place }
import ./natural { Natural }
import ./residues { Moduli, Residues, block_size, by_lane }
import ./small_primes { residue }

// The polynomials that share one value of a, which is the product of the members' primes.
//
// Term j is a * weight / prime, for member j. The first offset is `multiple` times a, less every
// term. A polynomial's index picks terms by a Gray code, and its offset has their signs changed.
pub type Family {
  pub readonly a: Natural,
  pub readonly members: List<Member>,
  first_offset: Natural,
  doubled_terms: List<Natural>,
  multiple: Int,
}

pub data Member { place: Place, prime: u32, weight: u32 }

// What's enough to know of a long number while sieving: its low word, and about how large it is.
// It may be negative.
pub data Sketch { low: u64, size: F64 }

pub data Polynomial { index: Size, a: Sketch, offset: Sketch }

// How one polynomial's offset differs from the last one's: by twice this term, up or down.
pub data Step { term: Size, is_up: Bool }

// `places` are those in the base of a's primes, none of which may divide the multiplier. The values
// are smallest around the middle of an interval of this width.
pub fn Family.new(base: FactorBase, places: [Int], width: Size) -> Family {
  require 2 <= places.size < width

  var a = Natural(1)
  for place in places { a = a.times_word(base.primes[place]) }

  var offset = a.times_word(u64(width)), multiple = width
  var members = List<Member>(), doubled_terms = List<Natural>()
  for place in places {
    // A term is a square root of the scaled number modulo its own prime, and the others divide it.
    prime = base.primes[place]
    others = a.divide_by_word(prime).0
    weight = small_primes.inverse(residue(others, prime), prime) * base.square_roots[place] % prime
    members.push(Member { place: Place(place), prime, weight: u32(weight) })
    doubled_terms.push(others.times_word(u64(2 * weight)))
    offset = offset.minus(others.times_word(u64(weight)))
  }

  if not offset.has_bit(0) { (offset, multiple) = (offset.minus(a), width - 1) }
  Family { a, members, first_offset: offset, doubled_terms, multiple }
}

// The last term keeps its sign, since changing every sign would give the same values again.
pub fn Family.size(self) -> Int { 1 << (@members.size - 1) }

pub fn Family.has_member(self, place: Place) -> Bool {
  @members.any(member => member.place == place)
}

// Calls `visit` with each polynomial, and the step to it. The walk is a circle, which leaves from
// index 0 and so comes to it last.
pub inline fn Family.each_polynomial(self, visit: fn(Polynomial, Step)) {
  (a, changes) = (Sketch.of(@a), @doubled_terms.map(term => Sketch.of(term)))
  var offset = Sketch.of(@first_offset)
  for count in 1..=@size() {
    index = count & (@size() - 1)
    term = min(count.trailing_zeros(), @members.size - 2)
    is_up = (gray_code(index) >> term) & 1 == 1
    offset = if is_up { offset.plus(changes[term]) } else { offset.minus(changes[term]) }
    visit(Polynomial { index, a, offset }, Step { term, is_up })
  }
}

// Returns 2a * position - offset, with its sign.
pub fn Polynomial.root_at(self, position: u16) -> Sketch {
  @a.times(2 * u32(position)).minus(@offset)
}

fn Sketch.of(number: Natural) -> Sketch { Sketch { low: number.limb(0), size: number.to_float() } }

fn Sketch.plus(self, other: Sketch) -> Sketch {
  Sketch { low: @low +% other.low, size: @size + other.size }
}

fn Sketch.minus(self, other: Sketch) -> Sketch {
  Sketch { low: @low -% other.low, size: @size - other.size }
}

pub fn Sketch.times(self, factor: u32) -> Sketch {
  Sketch { low: @low *% u64(factor), size: @size * F64(factor) }
}

fn gray_code(index: Size) -> u64 { u64(index ^ (index >> 1)) }

fn Family.offset(self, index: Size) -> Natural {
  var offset = copy @first_offset
  bit_matrix.each_bit(gray_code(index), j => { offset = offset.plus(@doubled_terms[j]) })
  offset
}

pub fn Family.root_at(self, index: Size, position: Size) -> Natural {
  @a.times_word(u64(2 * position)).distance(@offset(index))
}

// Solves 2a * x - offset = ±square_root modulo a block of primes, for the first offset. It also
// sets how far each term moves those hits. For a's own primes, all of them are 0.
pub inline fn Family.place(
  self,
  moduli: Moduli,
  square_roots: Residues,
  edit moves: [Residues],
) -> (Residues, Residues) {
  // One inverse serves for every member. Until it's known, `moves` has the products before each.
  var product = [2.0; block_size]
  for j, member in @members {
    moves[j] = product
    product = moduli.scaled(product, F64(member.prime))
  }

  var inverse = moduli.inverse(product), total = [F64(@multiple); block_size]
  spread = moduli.times(inverse, square_roots)
  for j, member in reverse @members {
    move = moduli.scaled(moduli.times(inverse, moves[j]), F64(member.weight))
    total = by_lane(k => total[k] - move[k])
    moves[j] = moduli.positive(move)
    inverse = moduli.scaled(inverse, F64(member.prime))
  }

  // With every member taken out, the inverse is that of 2.
  middle = moduli.times(moduli.reduced(total), inverse)
  (
    moduli.positive(moduli.reduced(by_lane(k => middle[k] + spread[k]))),
    moduli.positive(moduli.reduced(by_lane(k => middle[k] - spread[k]))),
  )
}
