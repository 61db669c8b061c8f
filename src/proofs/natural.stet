// Facts about the value of a list of limbs.
part of natural

proof fn zeros_have_no_value(limbs: [u64]) {
  require every limb in limbs { limb == 0 }
  claim limbs_value(limbs) == 0
}

proof fn changing_a_limb(limbs: [u64], at: Int, limb: u64) {
  require 0 <= at < limbs.size
  claim limbs_value(limbs.with_item_at(at, limb))
    == limbs_value(limbs) + (limb - limbs[at]) * place_value(at)
}

proof fn places_add(i: Int, j: Int) {
  require i >= 0, j >= 0
  claim place_value(i + j) == place_value(i) * place_value(j)
}

proof fn places_rise(i: Int, j: Int) {
  require 0 <= i <= j
  claim place_value(i) <= place_value(j)
}

proof fn splitting(limbs: [u64], at: Int) {
  require 0 <= at <= limbs.size
  claim limbs_value(limbs) == limbs_value(limbs[..at]) + place_value(at) * limbs_value(limbs[at..])

  if at < limbs.size {
    lower = limbs[..limbs.size - 1]
    splitting(lower, at)
    places_add(at, lower.size - at)
  }
}

proof fn one_limb_lower(limbs: [u64], at: Int) {
  require 0 <= at < limbs.size
  claim limbs_value(limbs[at..]) == limbs[at] + (1 << 64) * limbs_value(limbs[at + 1..])
}

proof fn shorter_is_smaller(a: Natural, b: Natural) {
  claim if a.limbs.size < b.limbs.size { a.value() < b.value() }

  if a.limbs.size < b.limbs.size { places_rise(a.limbs.size, b.limbs.size - 1) }
}

proof fn place_is_shift(at: Int) {
  require at >= 0
  claim place_value(at) == 1 << (at * limb_bits)

  if at > 0 {
    place_is_shift(at - 1)
    shift_of_sum((at - 1) * limb_bits, limb_bits)
  }
}

pub proof fn one_form(a: Natural, b: Natural) {
  claim (a == b) == (a.value() == b.value())

  shorter_is_smaller(a, b)
  shorter_is_smaller(b, a)
  if a.value() == b.value() { same_limbs(a.limbs, b.limbs) }
}

proof fn same_limbs(a: [u64], b: [u64]) {
  require a.size == b.size, limbs_value(a) == limbs_value(b)
  claim a == b

  if a.size > 0 {
    one_limb_lower(a, 0)
    one_limb_lower(b, 0)
    same_limbs(a[1..], b[1..])
  }
}
