// Measures how often a search to some depth finds a random prime of that many digits, and fails if
// that's less than nine times in ten. README's figures are from
// `stet build test/rates.stet -o tmp/rates && tmp/rates 15 1000` and the like.
import random
import /src/depths { Depth }
import /src/natural { Natural }
import /src/primality
import /src/search { Position }

fn main() -> u8 {
  trials: List<(Depth, Size)> = match Env.args() {
    [digits, count] => [(whole(digits), whole(count))]
    else => [(6, 200), (8, 200), (10, 200)]
  }

  for (depth, count) in trials {
    found = List.filled_by(count, trial => is_found(depth, trial)).count(each => each)
    Console.print("{depth} digits: {found} of {count}")
    if 10 * found < 9 * count { return 1 }
  }

  0
}

fn whole(digits: Str) -> Int { digits.to_int() else panic("not a number") }

// The other factor is the prime 2^127 - 1.
fn is_found(depth: Depth, trial: Size) -> Bool {
  prime = random_prime(depth, trial)
  piece = prime.shifted_left(127).minus(prime)
  var position = Position.start()
  position.find_divisor(piece, depth, 1, _ => {}) is not none
}

// It begins with a 9, since the largest primes of a length are the hardest to find.
fn random_prime(digits: Size, trial: Size) -> Natural {
  var generator = random.stream(digits, trial)
  loop {
    var candidate = Natural(9)
    for _ in 1..digits {
      candidate = candidate.times_word(10).plus(Natural(u64(generator.below(10))))
    }

    if primality.passes(candidate) { return candidate }
  }
}
