import ./numbers { number }

test "a product of two primes is split" {
  (p, q) = each(
    ("65537", "65539"),
    ("65537", "18446744073709551557"),
    ("4294967279", "4294967291"),
    ("271828182845909", "3141592653589861"),
  )

  divisor = find_divisor(number(p).times(number(q)), Settings {}, _ => {})
  expect divisor == number(p) or divisor == number(q)
}

test "forty digits are split, and progress is told on the way" {
  (p, q) = (number("48514814308861679881"), number("98271930908280733543"))
  var told = List<Progress>()
  divisor = find_divisor(p.times(q), Settings {}, stage => {
    if stage is :sieving(progress) { told.push(progress) }
  })

  expect divisor == p or divisor == q
  expect told.size > 1 and told.is_sorted_by(progress => progress.found)
  expect told.last() is some(last) and last.found == last.wanted
}

test "a prime of the base that divides the number splits it, with no sieving" {
  var told = List<Stage>()
  value = number("65537").times(Natural(10).to_power(70).plus(Natural(33)))
  expect find_divisor(value, Settings {}, stage => told.push(stage)) == Natural(65_537)
  expect told == [:lucky_divisor(65_537)]
}

test "when no dependency splits the number, it gathers more relations and tries again" {
  var retries = 0
  for seed in 0..12 {
    var row_counts = List<Int>()
    divisor = find_divisor(number("4295229443"), Settings { seed, surplus: 1 }, stage => {
      if stage is :matrix(matrix) { row_counts.push(matrix.row_count) }
    })

    expect divisor == Natural(65_537) or divisor == Natural(65_539)
    expect row_counts.is_sorted() and Set.of(row_counts).size == row_counts.size
    retries += row_counts.size - 1
  }

  expect retries > 0
}
