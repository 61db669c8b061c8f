// Factors the values that the sieve picks out, and keeps the results in little memory.
//
// It takes no multiword arithmetic. The primes that hit a position are known to divide its value,
// so floats give the size of what's left. If that fits in a word, it's the value's low word times
// the wrapping inverse of those primes.
import ./cofactors
import ./factor_base { FactorBase, Place }
import ./polynomials { Family, Polynomial }
import ./relations { Relation }
import ./small_primes

// What's left of a value has to be below this, which leaves a margin for the floats' rounding.
const word_limit = 4e18

// A value that's smaller than this share of the scaled number has lost too many of a float's bits.
const least_share = 1e-9

// The finds of one family. Each has a run of `places`, for the base's odd primes that divide its
// value, as often as they do. That leaves out a's own share.
pub type Harvest {
  pub readonly family: Family,
  pub readonly finds: List<Find>,
  places: List<Place>,
}

// A value that was factored. Each of `rest` is 1 or a prime, and `tag` is some bits of the root.
pub type Find {
  pub readonly rest: [u32; 2],
  pub readonly tag: u32,
  places_end: u32,
  index: u32,
  position: u16,
  twos: u8,
  is_negative: Bool,
}

// What's left of a value can be one prime below `large`, or two if it's from `least_pair` to
// `pair`.
pub data Limits { large: Int, least_pair: Int, pair: Int }

// A harvest that's under way. What's left of each value is only split at the end, all together.
pub type Harvester { harvest: Harvest, limits: Limits, rests: List<u64> }

pub fn Harvester.new(take family: Family, limits: Limits) -> Harvester {
  Harvester { harvest: Harvest { family, finds: [], places: [] }, limits, rests: [] }
}

// Keeps the value at a position, if what's left of it is within the limits. `hit_places` are primes
// that divide the value, and may include a's own whether they divide it again or not.
pub fn Harvester.try_position(
  edit self,
  base: FactorBase,
  polynomial: Polynomial,
  position: u16,
  edit hit_places: List<Place>,
) {
  edit harvest = @harvest
  root = polynomial.root_at(position)
  size = root.size * root.size - base.scaled_size
  if size.abs() < least_share * base.scaled_size { return }

  hit_places.retain(place => not harvest.family.has_member(place))
  var known = polynomial.a
  for place in hit_places { known = known.times(base.primes[place]) }
  if size.abs() >= word_limit * known.size { return }

  low = root.low *% root.low -% base.scaled.limb(0)
  var rest = (if size < 0.0 { 0 -% low } else { low }) *% small_primes.wrapping_inverse(known.low)
  twos = rest.trailing_zeros()
  rest >>= twos

  // Any of those primes may divide the value again.
  start = harvest.places.size
  for place in hit_places {
    divide_out(edit rest, base.primes[place], place, edit harvest.places)
  }

  for member in harvest.family.members {
    divide_out(edit rest, member.prime, member.place, edit harvest.places)
  }

  if not (rest < @limits.large or @limits.least_pair <= rest < @limits.pair) {
    return harvest.places.truncate(start)
  }

  @rests.push(rest)
  harvest.places.extend(hit_places)
  harvest.finds.push(Find {
    rest: [1, 1],
    tag: u32.wrap(min(root.low, 0 -% root.low) >> 1),
    places_end: u32(harvest.places.size),
    index: u32(polynomial.index),
    position,
    twos: u8(twos),
    is_negative: size < 0.0,
  })
}

inline fn divide_out(edit rest: u64, prime: u32, place: Place, edit places: List<Place>) {
  while rest % prime == 0 {
    rest /= prime
    places.push(place)
  }
}

// Drops the finds that don't turn out to have one or two large primes.
pub fn Harvester.finish(take self) -> Harvest {
  divisors = cofactors.divisors(@rests.filter(rest => rest >= @limits.large))
  var finds = List<Find>(), places = List<Place>(), tried = 0
  for at, rest in @rests {
    var divisor: u64 = 1
    if rest >= @limits.large {
      tried += 1
      divisor = divisors[tried - 1] else continue
      if max(divisor, rest / divisor) >= @limits.large { continue }
    }

    places.extend(@harvest.places_of(at))
    finds.push(Find {
      ..@harvest.finds[at],
      rest: [u32(divisor), u32(rest / divisor)],
      places_end: u32(places.size),
    })
  }

  finds.shrink_to_fit()
  places.shrink_to_fit()
  Harvest { family: take @harvest.family, finds, places }
}

fn Harvest.places_of(self, at: Size) -> [Place] {
  @places[(if at == 0 { 0 } else { @finds[at - 1].places_end })..@finds[at].places_end]
}

// Writes one of the finds out in full.
pub fn Harvest.relation(self, base: FactorBase, at: Size) -> Relation {
  (find, places) = (@finds[at], @places_of(at))
  var factors = List<i32>()
  factors.reserve_exact(Int(find.is_negative) + find.twos + places.size + @family.members.size + 2)
  if find.is_negative { factors.push(-1) }
  factors.grow_by(find.twos, 2)
  for member in @family.members { factors.push(i32(member.prime)) }
  for place in places { factors.push(i32(base.primes[place])) }
  for prime in find.rest {
    if prime > 1 { factors.push(i32(prime)) }
  }

  factors.sort()
  Relation { root: @family.root_at(find.index, find.position), factors }
}
