import /test/made_numbers { power_of }

test "factors are accepted only if they multiply back" {
  factors: List<Factor> = [
    Factor { power: power_of(2, 3), standing: :prime },
    Factor { power: power_of(15), standing: :unsplit },
  ]

  expect Factorization.checked(Natural(120), factors) is some(found) and not found.is_complete()
  expect Factorization.checked(Natural(each(u64(0), 30, 60, 121, 240)), factors) is none
}

test "a factor that leaves the product as it is isn't accepted" {
  (base, exponent) = each((1, 1), (7, 0))
  idle = Factor { power: power_of(base, exponent), standing: :prime }
  expect Factorization.checked(Natural(1), [idle]) is none
}

test "factors that have a common divisor aren't accepted" {
  bases: List<Int> = each([7, 7], [7, 77], [7, 11, 91], [15, 11, 35])
  factors = bases.map(base => Factor { power: power_of(base), standing: :unsplit })
  total = made_numbers.product(factors.map(factor => factor.power))
  expect Factorization.checked(total, factors) is none
}
