import ./numbers { Limb, from_limbs }

// Multiplies as the lanes do, and compares each with what exact arithmetic gives.
fn checked_product(modulus: LongModulus, a: Values, b: Values) -> Values {
  product = modulus.times(a, b)
  (xs, ys, number) = (modulus.residues(a), modulus.residues(b), modulus.number)
  for k, found in modulus.residues(product) {
    restored = found.shifted_left(modulus.limb_bits * modulus.successor.size).modulo(number)
    expect restored == xs[k].times_modulo(ys[k], number)
  }

  half = modulus.radix().base / 2.0
  expect product.limbs.all(limb => limb.all(each => each.abs() <= half))
  product
}

test "it agrees with exact arithmetic" (limbs: List<Limb>, x: List<Limb>, y: List<Limb>) {
  number = from_limbs(limbs.first_items(6)).times_word(2).plus(Natural(3))
  modulus = LongModulus(number)
  xs = List.filled_by(lane_count, k => from_limbs(x).times_word(u64(k)))
  ys = List.filled_by(lane_count, k => from_limbs(y).plus(Natural(u64(k))))
  (a, b) = (modulus.values(xs), modulus.values(ys))
  (sums, differences) = (modulus.residues(a.plus(b)), modulus.residues(a.minus(b)))
  for k in 0..lane_count {
    expect sums[k] == xs[k].plus(ys[k]).modulo(number)
    expect differences[k].plus(ys[k]).modulo(number) == xs[k].modulo(number)
  }

  product = checked_product(modulus, a.plus(b), a.minus(b))
  _ = checked_product(modulus, product.plus(product), product.minus(a))
}

// These are the longest numbers for each width of limb, and the next ones.
test "the largest limbs multiply exactly, and products don't grow" {
  (bits, limb_bits) = each((356, 24), (357, 23), (1445, 23), (1446, 22), (5606, 22), (5607, 21))
  modulus = LongModulus(Natural(1).shifted_left(bits).minus(Natural(each(u64(1), (1 << 24) - 1))))
  expect modulus.limb_bits == limb_bits

  half = modulus.radix().base / 2.0
  var values = Values {
    limbs: List.filled_by(bits / limb_bits, _ => by_lane(k => if k % 2 == 0 {
      half - F64(k)
    } else {
      F64(k) - half
    })),
  }

  values.limbs.grow_to(modulus.successor.size, [0.0; lane_count])
  for _ in 0..4 {
    values = checked_product(modulus, values.plus(values), values.plus(values))
  }
}
