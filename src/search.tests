import /test/made_numbers { hard }

fn searched(
  edit position: Position,
  piece: Natural,
  limit: SearchDigits,
  seed: Int,
) -> List<Stage> {
  var told = List<Stage>()
  found = position.find_divisor(piece, limit, seed, stage => told.push(stage))
  expect found == if told.last() is some(:curve_divisor(lead)) { lead.divisor } else { none }
  told
}

fn finished_depths(told: [Stage]) -> List<Int> {
  told.filter_map(stage => if stage is :searched(effort) { effort.digits } else { none })
}

test "a fruitless search finishes each depth up to its limit, and a later one carries on" {
  var position = Position.start()
  expect searched(edit position, hard, 4, 1) == []
  expect finished_depths(searched(edit position, hard, 7, 1)) == [5, 6, 7]
  expect searched(edit position, hard, 6, 1) == []
  expect finished_depths(searched(edit position, hard, 9, 1)) == [8, 9]
}

// These are the first two primes after trial division, and the last two of five and of seven
// digits.
test "a product of two primes that are five digits short of the limit is split" {
  (larger, smaller, limit) =
    each((65_539, 65_537, 5), (99_991, 99_989, 10), (9_999_991, 9_999_973, 12))
  (p, q) = (Natural(u64(larger)), Natural(u64(smaller)))
  var position = Position.start()
  divisor = position.find_divisor(p.times(q), limit, each(-1..9), _ => {})
  expect divisor == p or divisor == q
}

test "a part gets the leads of its parent's last batch, with no more curves" {
  var rest = hard.times_word(65_537 * 65_539).times_word(65_543 * 65_551)
  var position = Position.start()
  while rest != hard {
    rest = rest.quotient(position.find_divisor(rest, 5, 1, _ => {}) else panic("nothing was found"))
    expect position.depth == 5 and position.curves_done == 32
  }
}

test "the curve that's told finds the divisor again, and the seed picks it" {
  piece = hard.times_word(1_000_000_007)
  var sigmas = Set<Int>()
  for seed in 1..=3 {
    var position = Position.start()
    some(:curve_divisor(lead)) =
      searched(edit position, piece, 14, seed).last() else panic("nothing was found")
    (modulus, plan) = (LongModulus(piece), Plan(lead.effort.b1))
    var again = Curves(modulus, List<Sigma>.filled(lane_count, lead.sigma))
    for step in 0..step_count { again.take_step(modulus, plan, step) }
    expect again.divisors(modulus, lead.stage)[0] == Natural(1_000_000_007)
    expect lead.divisor == Natural(1_000_000_007) and lead.effort.b2 == plan.b2()
    sigmas.add(lead.sigma)
  }

  expect sigmas.size == 3
}

test "each depth's curves fill their lanes, and no two are the same" {
  var sigmas = List<Int>()
  for depth in depths.min_depth..=25 {
    for curve in 0..depths.effort(depth).0 { sigmas.push(sigma_for(1, depth, curve)) }
  }

  expect Set.of(sigmas).size == sigmas.size
  expect every depth in depths.min_depth..=depths.max_depth {
    depths.effort(depth).0 % batch_step == 0
  }
}
