import ./numbers { number }

test "for 39 digits, a is within a bit of the ideal size" (seed: Int) {
  base = FactorBase(number("340282366920938463463374607431768211457"), 400)
  var chooser = Chooser(base, 32_768, 11.5, seed)
  ideal_bits = (base.scaled.log2() + 1.0) / 2.0 - 15.0
  for _ in 0..40 {
    bits = chooser.next_members().sum(member => F64(base.primes[member]).log2())
    expect bits.is_near(ideal_bits, 1.0)
  }
}

// Two of 32 primes can be chosen in fewer than 500 ways.
test "a small base goes on giving new choices, and none divides the multiplier" {
  base = FactorBase(number("4295229443"), 32)
  expect base.multiplier > 1

  var chooser = Chooser(base, 512, 11.5, 1), seen = Set<List<Int>>()
  for _ in 0..3000 {
    members = chooser.next_members()
    expect Set.of(members).size == members.size and members.is_sorted()
    expect members.all(member => base.multiplier % base.primes[member] != 0)
    seen.add(members)
  }

  expect seen.size == 3000
}
