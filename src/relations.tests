// Modulo 1649, 41^2 is 2^5, 42^2 is 5 * 23, 27^2 is -2^3 * 5 * 23, and 65^2 is 2^5 * 29.
fn relation(root: u64, factors: List<Int>) -> Relation { Relation { root: Natural(root), factors } }

test "a full relation is kept once" {
  var pool = Pool(Natural(1649), 5)
  for _ in 0..2 { pool.add(relation(41, [2, 2, 2, 2, 2])) }
  expect pool.relations == [relation(41, [2, 2, 2, 2, 2])]
}

test "partial relations wait for another with the same large prime" {
  var pool = Pool(Natural(1649), 5)
  pool.add(relation(42, [5, 23]))
  pool.add(relation(42, [5, 23]))
  pool.add(relation(65, [2, 2, 2, 2, 2, 29]))
  expect pool.relations.is_empty() and pool.waiting_count() == 2

  pool.add(relation(27, [-1, 2, 2, 2, 5, 23]))
  expect pool.relations == [relation(42 * 27, [-1, 2, 2, 2, 5, 5, 23, 23])]
  expect pool.paired_count == 1
}
