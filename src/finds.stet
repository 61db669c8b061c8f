// Factors the values that the sieve picks out, and keeps the results in little memory.
//
// It takes no multiword arithmetic. The primes that hit a position are known to divide its value,
// so floats give the size of what's left. If that fits in a word, it's the value's low word times
// the wrapping inverse of those primes.
import ./factor_base { FactorBase, Place }
import ./polynomials { Family, Polynomial }
import ./relations { Relation }
import ./small_primes

// What's left of a value has to be below this, which leaves a margin for the floats' rounding.
const word_limit = 4e18

// A value that's smaller than this share of the scaled number has lost too many of a float's bits.
const least_share = 1e-9

// The finds of one family. Each has a run of `places`, for the base's odd primes that divide its
// value, as often as they do. That leaves out a's own share.
pub type Harvest {
  pub readonly family: Family,
  pub readonly finds: List<Find>,
  places: List<Place>,
}

// A value that was factored. `rest` is 1 or a prime, and `tag` is some of the bits of the root.
pub type Find {
  pub readonly rest: u32,
  pub readonly tag: u32,
  places_end: u32,
  index: u32,
  position: u16,
  twos: u8,
  is_negative: Bool,
}

pub fn Harvest.new(take family: Family) -> Harvest { Harvest { family, finds: [], places: [] } }

// Keeps the value at a position, unless what's left of it reaches `large_limit`. `hit_places` are
// primes that divide the value, and may include a's own whether they divide it again or not.
pub fn Harvest.try_position(
  edit self,
  base: FactorBase,
  polynomial: Polynomial,
  position: u16,
  edit hit_places: List<Place>,
  large_limit: Int,
) {
  root = polynomial.root_at(position)
  size = root.size * root.size - base.scaled_size
  if size.abs() < least_share * base.scaled_size { return }

  hit_places.retain(place => not @family.has_member(place))
  var known = polynomial.a
  for place in hit_places { known = known.times(base.primes[place]) }
  if size.abs() >= word_limit * known.size { return }

  low = root.low *% root.low -% base.scaled.limb(0)
  var rest = (if size < 0.0 { 0 -% low } else { low }) *% small_primes.wrapping_inverse(known.low)
  twos = rest.trailing_zeros()
  rest >>= twos

  // Any of those primes may divide the value again.
  start = @places.size
  for place in hit_places {
    divide_out(edit rest, base.primes[place], place, edit @places)
  }

  for member in @family.members {
    divide_out(edit rest, member.prime, member.place, edit @places)
  }

  if rest >= large_limit { return @places.truncate(start) }

  @places.extend(hit_places)
  @finds.push(Find {
    rest: u32(rest),
    tag: u32.wrap(min(root.low, 0 -% root.low) >> 1),
    places_end: u32(@places.size),
    index: u32(polynomial.index),
    position,
    twos: u8(twos),
    is_negative: size < 0.0,
  })
}

inline fn divide_out(edit rest: u64, prime: u32, place: Place, edit places: List<Place>) {
  while rest % prime == 0 {
    rest /= prime
    places.push(place)
  }
}

pub fn Harvest.shrink_to_fit(edit self) {
  @finds.shrink_to_fit()
  @places.shrink_to_fit()
}

// Writes one of the finds out in full.
pub fn Harvest.relation(self, base: FactorBase, at: Size) -> Relation {
  find = @finds[at]
  places = @places[(if at == 0 { 0 } else { @finds[at - 1].places_end })..find.places_end]
  var factors = List<i32>()
  factors.reserve_exact(Int(find.is_negative) + find.twos + places.size + @family.members.size + 1)
  if find.is_negative { factors.push(-1) }
  factors.grow_by(find.twos, 2)
  for member in @family.members { factors.push(i32(member.prime)) }
  for place in places { factors.push(i32(base.primes[place])) }
  if find.rest > 1 { factors.push(i32(find.rest)) }
  factors.sort()
  Relation { root: @family.root_at(find.index, find.position), factors }
}
