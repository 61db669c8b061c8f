// Facts about the value of a list of limbs.
part of natural

proof fn zeros_have_no_value(limbs: [u64]) {
  require every limb in limbs { limb == 0 }
  claim limbs_value(limbs) == 0
}

proof fn changing_a_limb(limbs: [u64], at: Int, limb: u64) {
  require 0 <= at < limbs.size
  claim limbs_value(limbs.with_item_at(at, limb))
    == limbs_value(limbs) + (limb - limbs[at]) * place_value(at)
}

proof fn places_add(i: Int, j: Int) {
  require i >= 0, j >= 0
  claim place_value(i + j) == place_value(i) * place_value(j)
}
