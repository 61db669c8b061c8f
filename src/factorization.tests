test "factors are accepted only if they multiply back" {
  factors: List<Factor> = [
    Factor { base: Natural(2), exponent: 3, standing: :prime },
    Factor { base: Natural(15), exponent: 1, standing: :unsplit },
  ]

  expect Factorization.checked(Natural(120), factors) is some(found) and not found.is_complete()
  expect Factorization.checked(Natural(each(u64(0), 30, 60, 121, 240)), factors) is none
}

test "a factor that leaves the product as it is isn't accepted" {
  (base, exponent) = each((1, 1), (7, 0))
  idle = Factor { base: Natural(u64(base)), exponent, standing: :prime }
  expect Factorization.checked(Natural(1), [idle]) is none
}

test "factors that have a common divisor aren't accepted" {
  bases: List<u64> = each([7, 7], [7, 77], [7, 11, 91], [15, 11, 35])
  factors = bases.map(base => Factor { base: Natural(base), exponent: 1, standing: :unsplit })
  var total = Natural(1)
  for base in bases { total = total.times_word(base) }
  expect Factorization.checked(total, factors) is none
}
