// Facts about the value of a list of limbs.
part of natural

proof fn zeros_have_no_value(limbs: [u64]) {
  require every limb in limbs { limb == 0 }
  claim limbs_value(limbs) == 0
}

proof fn changing_a_limb(limbs: [u64], at: Int, limb: u64) {
  require 0 <= at < limbs.size
  claim limbs_value(limbs.with_item_at(at, limb))
    == limbs_value(limbs) + (limb - limbs[at]) * place_value(at)
}

proof fn places_add(i: Int, j: Int) {
  require i >= 0, j >= 0
  claim place_value(i + j) == place_value(i) * place_value(j)
}

proof fn places_rise(i: Int, j: Int) {
  require 0 <= i <= j
  claim place_value(i) <= place_value(j)
}

proof fn splitting(limbs: [u64], at: Int) {
  require 0 <= at <= limbs.size
  claim limbs_value(limbs) == limbs_value(limbs[..at]) + place_value(at) * limbs_value(limbs[at..])

  if at < limbs.size {
    lower = limbs[..limbs.size - 1]
    splitting(lower, at)
    places_add(at, lower.size - at)
    prove lower[..at] == limbs[..at] and lower[at..] == limbs[at..][..lower.size - at]
  }
}

proof fn one_limb_lower(limbs: [u64], at: Int) {
  require 0 <= at < limbs.size
  claim limbs_value(limbs[at..]) == limbs[at] + (1 << 64) * limbs_value(limbs[at + 1..])

  splitting(limbs[at..], 1)
  prove limbs[at..][1..] == limbs[at + 1..]
}

proof fn shorter_is_smaller(a: Natural, b: Natural) {
  claim if a.limbs.size < b.limbs.size { a.value() < b.value() }

  if a.limbs.size < b.limbs.size { places_rise(a.limbs.size, b.limbs.size - 1) }
}

proof fn top_limb_decides(a: [u64], b: [u64]) {
  require a.size == b.size, a.size > 0
  claim if a[a.size - 1] < b[b.size - 1] { limbs_value(a) < limbs_value(b) }
}

proof fn remainder_keeps_divisors(a: Int, b: Int, d: Int) {
  require a >= 0, b > 0, divides(d, b)
  claim a % d == a % b % d

  prove b == b / d * d
  prove a == a / b * (b / d) * d + a % b

  division_is_unique(a, d, a / b * (b / d) + a % b / d, a % b % d)
}
