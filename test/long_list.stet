// A list of 10,000 known primes takes under 30 s.
import error
import /src/natural { Natural }
import /src/powers { Power }
import /src/primality
import ./timed { expect_factors }

fn main() {
  primes = primes_above(1_000_000_000, 10_000)
  factors = primes.map(base => Power { base, exponent: 1 })
  lines = expect_factors("10,000 known primes", factors, 30, primes.reversed())
  shown = lines.filter_map(line => line.cut_text(" s Known ").1)
  if shown.join(",") != primes.map(prime => prime.decimal()).join(",") {
    fail error.other("wrong Known lines")
  }
}

fn primes_above(start: u64, count: Size) -> List<Natural> {
  var primes = List<Natural>(), candidate = Natural(start)
  while primes.size < count {
    candidate = candidate.plus(Natural(1))
    if primality.passes(candidate) { primes.push(candidate) }
  }

  primes
}
