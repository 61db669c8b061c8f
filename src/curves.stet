// Lenstra's elliptic curve method, on a curve in each lane.
//
// A curve finds a prime if its point's order modulo that prime has only small factors. Stage 1
// takes out those up to B1, and stage 2 looks for one more up to B2. The curves are Montgomery's,
// in Suyama's family, as in most programs. Everything is kept as a ratio, so nothing is inverted.
import ./montgomery { LongModulus, Values, lane_count }
import ./natural { Natural }
import ./small_primes

// Each stage is done in steps that take about the same time, so that progress can be shown.
const first_stage_steps = 7
const second_stage_steps = 3
pub const step_count = first_stage_steps + second_stage_steps

// With B2 about this many times B1, a factor costs the least.
const bound_ratio = 60

// A curve's parameter. A smaller one could give a singular curve.
pub type Sigma = Int where 6 <= it < 1 << 32

// Stage 1 multiplies by each of `multipliers`. Stage 2 tries the numbers that are within half a
// stride of each of its first `stride_count` multiples, except those that share a factor with it.
pub type Plan { pub readonly b1: Size, multipliers: List<Size>, stride: Size, stride_count: Size }

pub fn Plan.new(b1: Size) -> Plan {
  require b1 >= 15

  // The powers of 2 come last, since the formula for a sum can't take a point of order 2.
  multipliers = small_primes.below(b1 + 1).reversed().map(prime => highest_power(prime, b1))

  // Half a stride can't be more than B1, or stage 2 would miss the primes between the two.
  wheel = if b1 >= 105 { 210 } else { 30 }
  stride = wheel * max((bound_ratio * b1).isqrt() / wheel, 1)
  Plan { b1, multipliers, stride, stride_count: bound_ratio * b1 / stride }
}

pub fn Plan.b2(self) -> Size { @stride_count * @stride + @stride / 2 }

fn highest_power(prime: Size, limit: Size) -> Size {
  var power = prime
  while power * prime <= limit { power *= prime }
  power
}

// This is the point whose first coordinate is x / z. Modulo a prime that's been found, z is 0.
type Point { x: Values, z: Values }

// The curves are B y^2 = x^3 + A x^2 + x, where (A + 2) / 4 is `above` / `below`. Stage 1 moves
// `point`, and stage 2 gathers its differences in `product`.
pub type Curves { above: Values, below: Values, point: Point, product: Values }

pub fn Curves.new(modulus: LongModulus, sigmas: [Sigma]) -> Curves {
  require sigmas.size == lane_count

  number = modulus.number
  pairs = sigmas.map(sigma => (Natural(u64(sigma) * u64(sigma) - 5), Natural(4 * u64(sigma))))
  Curves {
    // That's (v - u)^3 (3u + v) / (16 u^3 v), where u is the larger, and number - 1 stands for -1.
    above: modulus.values(pairs.map(((u, v)) => {
      u.minus(v).to_power(3).times(u.times_word(3).plus(v)).times(number.minus(Natural(1)))
    })),
    below: modulus.values(pairs.map(((u, v)) => u.to_power(3).times(v).times_word(16))),
    point: Point {
      x: modulus.values(pairs.map(((u, _)) => u.to_power(3))),
      z: modulus.values(pairs.map(((_, v)) => v.to_power(3))),
    },
    product: ones(modulus),
  }
}

// The steps have to be taken in order.
pub fn Curves.take_step(edit self, modulus: LongModulus, plan: Plan, step: Size) {
  require step < step_count

  if step < first_stage_steps {
    (start, end) = share(plan.multipliers.size, step, first_stage_steps)
    for times in plan.multipliers[start..end] { @point = @multiple(modulus, @point, times) }
  } else {
    (start, end) = share(plan.stride_count, step - first_stage_steps, second_stage_steps)
    @compare_multiples(modulus, plan.stride, start + 1, end - start)
  }
}

fn share(total: Size, part: Size, part_count: Size) -> (Size, Size) {
  (total * part / part_count, total * (part + 1) / part_count)
}

// Returns the divisor that each curve has found by the end of a stage. It may be 1 or the number.
pub fn Curves.divisors(self, modulus: LongModulus, stage: Int) -> List<Natural> {
  residues = modulus.residues(if stage == 1 { @point.z } else { @product })

  // Usually none has found anything, and one gcd shows that.
  var all = Natural(1)
  for residue in residues { all = all.times_modulo(residue, modulus.number) }
  found = modulus.number.gcd(all)
  residues.map(residue => found.gcd(residue))
}

// If the point's order is g * stride + b or g * stride - b, then its multiples by g * stride and by
// b have the same first coordinate. This tries `count` values of g, from `first` up.
fn Curves.compare_multiples(
  edit self,
  modulus: LongModulus,
  stride: Size,
  first: Size,
  count: Size,
) {
  var points = List<Point>()
  twice = @doubled(modulus, @point)
  var last = copy @point, next = copy @point
  for odd in 1..stride / 2 by 2 {
    if odd.gcd(stride) == 1 { points.push(next) }
    (last, next) = (next, sum(modulus, next, twice, last))
  }

  near_count = points.size
  leap = @multiple(modulus, @point, stride)
  (last, next) = (@multiple(modulus, leap, first), @multiple(modulus, leap, first + 1))
  for _ in 0..count {
    points.push(last)
    (last, next) = (next, sum(modulus, next, leap, last))
  }

  xs = over_one_denominator(modulus, points)
  for far in xs[near_count..] {
    for near in xs[..near_count] { @product = modulus.times(@product, far.minus(near)) }
  }
}

// Returns each point's x times all the other points' z.
fn over_one_denominator(modulus: LongModulus, points: [Point]) -> List<Values> {
  var xs = List<Values>(), before = ones(modulus), after = ones(modulus)
  for point in points {
    xs.push(modulus.times(point.x, before))
    before = modulus.times(before, point.z)
  }

  for at, point in reverse points {
    xs[at] = modulus.times(xs[at], after)
    after = modulus.times(after, point.z)
  }

  xs
}

fn ones(modulus: LongModulus) -> Values { modulus.values(List.filled(lane_count, Natural(1))) }

// This is Montgomery's ladder, in which `high` is always `low` plus the point.
fn Curves.multiple(self, modulus: LongModulus, point: Point, times: Size) -> Point {
  require times >= 1

  if times == 1 { return point }
  var low = copy point, high = @doubled(modulus, point)
  for bit in reverse 1..times.bit_width() - 1 {
    middle = sum(modulus, low, high, point)
    if (times >> bit) & 1 == 1 {
      (low, high) = (middle, @doubled(modulus, high))
    } else {
      (low, high) = (@doubled(modulus, low), middle)
    }
  }

  if times % 2 == 1 { sum(modulus, low, high, point) } else { @doubled(modulus, low) }
}

fn Curves.doubled(self, modulus: LongModulus, point: Point) -> Point {
  (plus, minus) =
    (squared(modulus, point.x.plus(point.z)), squared(modulus, point.x.minus(point.z)))
  gap = plus.minus(minus)
  scaled = modulus.times(minus, @below)
  Point {
    x: modulus.times(plus, scaled),
    z: modulus.times(gap, scaled.plus(modulus.times(gap, @above))),
  }
}

// First coordinates only give a sum if the difference is known.
fn sum(modulus: LongModulus, a: Point, b: Point, difference: Point) -> Point {
  left = modulus.times(a.x.minus(a.z), b.x.plus(b.z))
  right = modulus.times(a.x.plus(a.z), b.x.minus(b.z))
  Point {
    x: modulus.times(difference.z, squared(modulus, left.plus(right))),
    z: modulus.times(difference.x, squared(modulus, left.minus(right))),
  }
}

fn squared(modulus: LongModulus, values: Values) -> Values { modulus.times(values, values) }
