// Measures how often a search to some depth finds a random prime of that many digits, and fails if
// that's less than nine times in ten. README's figures are from
// `stet build test/rates.stet -o tmp/rates && tmp/rates 15 1000` and the like.
import random
import /src/depths { Depth }
import /src/search { Position }
import ./made_numbers { random_prime }

fn main() -> u8 {
  trials: List<(Depth, Size)> = match Env.args() {
    [digits, count] => [(whole(digits), whole(count))]
    else => [(6, 200), (8, 200), (10, 200)]
  }

  for (depth, count) in trials {
    found = List.filled_by(count, trial => is_found(depth, trial)).count(each => each)
    Console.print("{depth} digits: {found} of {count}")
    if 10 * found < 9 * count { return 1 }
  }

  0
}

fn whole(digits: Str) -> Int { digits.to_int() else panic("not a number") }

// The prime begins with a 9, since the largest of a length are the hardest to find. The other
// factor is the prime 2^127 - 1.
fn is_found(depth: Depth, trial: Size) -> Bool {
  var generator = random.stream(depth, trial)
  prime = random_prime(depth, 10, edit generator)
  piece = prime.shifted_left(127).minus(prime)
  var position = Position.start()
  position.find_divisor(piece, depth, 1, _ => {}) is not none
}
