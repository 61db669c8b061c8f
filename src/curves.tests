// Finds the order of Suyama's point modulo a prime, by adding it to itself with the chord and
// tangent. This shares no formula with the lanes. Returns none if there's no such curve.
fn plain_order(sigma: Int, prime: Int) -> Int? {
  (u, v) = ((sigma * sigma - 5) % prime, 4 * sigma % prime)
  if u == 0 or v == 0 { return none }
  a = ratio((v - u).pow(3) % prime * (3 * u + v), 4 * u.pow(3) % prime * v, prime) - 2
  start = ratio(u.pow(3), v.pow(3), prime)

  // With this B, the point's second coordinate is 1.
  b = (start.pow(3) + a * start * start + start).floor_mod(prime)
  if b == 0 or (a * a - 4) % prime == 0 { return none }

  var x = start, y = 1, order = 2
  var slope = ratio(3 * start * start + 2 * a * start + 1, 2 * b, prime)
  loop {
    x = (b * slope * slope - a - start - x).floor_mod(prime)
    y = (slope * (start - x) - 1).floor_mod(prime)
    order += 1
    if x == start { return order }
    slope = ratio(y - 1, x - start, prime)
  }
}

fn ratio(above: Int, below: Int, prime: Int) -> Int {
  above.floor_mod(prime) * small_primes.inverse(below.floor_mod(prime), prime) % prime
}

// Returns what's left of an order once every number up to the bound has been multiplied in.
fn left_after(order: Int, bound: Int) -> Int {
  var covered = 1
  for number in 1..=bound {
    common = number.gcd(order)
    covered = covered * common / covered.gcd(common)
  }

  order / covered
}

fn is_prime(number: Int) -> Bool {
  number > 1 and every divisor in 2..=number.isqrt() { number % divisor != 0 }
}

test "each stage finds a prime just when the point's order says that it should" {
  (prime, b1) = each((20_011, 15), (65_537, 30), (150_001, 105))
  modulus = LongModulus(Natural(2_305_843_009_213_693_951).times_word(u64(prime)))
  plan = Plan(b1)
  var outcomes = Set<Text>()
  for first in 6..46 by lane_count {
    sigmas: List<Sigma> = List.filled_by(lane_count, k => first + k)
    var curves = Curves(modulus, sigmas)
    for step in 0..step_count { curves.take_step(modulus, plan, step) }
    (early, late) = (curves.divisors(modulus, 1), curves.divisors(modulus, 2))
    for k, sigma in sigmas {
      left = left_after(plain_order(sigma, prime) else continue, b1)
      expect early[k] == Natural(if left == 1 { u64(prime) } else { 1 })
      if left == 1 { outcomes.add("stage 1") }
      if b1 < left <= plan.b2() and is_prime(left) {
        expect late[k] == Natural(u64(prime))
        outcomes.add("stage 2")
      } else if left > plan.b2() {
        expect late[k].is_one()
        outcomes.add("missed")
      }
    }
  }

  expect outcomes.size == 3
}

test "stage 2 takes over from stage 1 with no gap, and has work for each step" {
  plan = Plan(each(15, 30, 104, 105, 735, 2940, 11_000))
  expect plan.stride / 2 <= plan.b1 and plan.stride_count >= second_stage_steps
  expect 50 * plan.b1 <= plan.b2() <= 70 * plan.b1
}
