import ./numbers { number }

fn sample_family(base: FactorBase) -> Family {
  Family(base, [25, 27, 28, 31][..each(2, 3, 4)], 512)
}

test "each polynomial is new, and 8a divides its values" {
  base = FactorBase(number(each("4295229443", "340282366920938463463374607431768211457")), 32)
  family = sample_family(base)
  var offsets = Set<Text>()
  family.each_polynomial((polynomial, _) => {
    index = polynomial.index

    // Offsets that differ by a multiple of a, or only in sign, would give the same values.
    remainder = family.offset(index).modulo(family.a)
    offsets.extend(["{remainder}", "{family.a.minus(remainder)}"])

    for position in 0..512 {
      value = family.root_at(index, position).to_power(2).distance(base.scaled)
      expect value.modulo(family.a.times_word(8)).is_zero()
    }
  })

  expect offsets.size == 2 * family.size() and family.size() == 1 << (family.members.size - 1)
}

test "each step leads from one offset to the next" {
  family = sample_family(FactorBase(number("4295229443"), 32))
  var offset = family.offset(0)
  family.each_polynomial((polynomial, step) => {
    change = family.doubled_terms[step.term]
    offset = if step.is_up { offset.plus(change) } else { offset.minus(change) }
    expect offset == family.offset(polynomial.index)

    for position in [u16(0), 200, 511] {
      (sketch, root) = (polynomial.root_at(position), family.root_at(polynomial.index, position))
      expect (if sketch.size < 0.0 { 0 -% sketch.low } else { sketch.low }) == root.limb(0)
      expect (sketch.size.abs() / root.to_float()).is_near(1.0, 1e-12)
    }
  })
}
