test "a piece that's too long to sieve is searched as deep as it's asked" {
  digits = each(0..=max_depth)
  expect limit(each(10, 81, 2000), false, digits) == digits
}

test "the default is 20 up to 200 digits, and then falls" {
  (length, digits) =
    each((10, 20), (200, 20), (201, 19), (500, 17), (1000, 14), (2000, 12), (100_000, 5))
  expect limit(length, false, none) == digits
}

test "a piece that can be sieved gets a search that grows with it, up to what's asked" {
  (length, digits) = each((10, 5), (40, 5), (60, 11), (70, 15), (80, 19), (100, 26))
  expect limit(length, true, none) == digits
  expect limit(length, true, 40) == digits
  expect limit(length, true, 4) == 4
}

test "each depth takes at least the effort of the last, and less than three times as much" {
  depth = each(min_depth..max_depth)
  expect steps(depth) <= steps(depth + 1) < 3 * steps(depth)
}

expect not is_long(20, 100) and is_long(23, 100) and is_long(14, 2000) and is_long(5, 10_000)
