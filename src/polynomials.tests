import ./numbers { number }

test "each polynomial is new, 8a divides its values, and each prime hits where it's said to" {
  base = FactorBase(number(each("4295229443", "340282366920938463463374607431768211457")), 32)
  members = [25, 27, 28, 31][..each(1, 2, 4)].list()
  var family = Family(base, members, 512), offsets = Set<Text>()
  loop {
    // Offsets that differ by a multiple of a, or only in sign, would give the same values.
    remainder = family.offset.modulo(family.a)
    offsets.extend(["{remainder}", "{family.a.minus(remainder)}"])

    for position in 0..512 {
      value = family.root_at(position).to_power(2).distance(base.scaled)
      expect value.modulo(family.a.times_word(8)).is_zero()
      for at, prime in base.primes {
        if members.has(at) { continue }
        hits = [family.first_hits[at], family.second_hits[at]]
        expect (residue(value, prime) == 0) == hits.has(u32(position % prime))
      }
    }

    if not family.advance(base) { break }
  }

  expect offsets.size == 2 * family.size() and family.size() == 1 << (members.size - 1)
}
