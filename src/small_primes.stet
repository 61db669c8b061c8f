// Primes that fit in 31 bits, and arithmetic modulo them. The product of two residues fits an Int.
import ./natural { Natural }

pub type Modulus = Int where 1 <= it < 1 << 31

// Uses the sieve of Eratosthenes.
pub fn below(limit: Size) -> List<Modulus> {
  var is_crossed = List.filled(limit, false), primes = List<Modulus>()
  for candidate in 2..limit {
    if is_crossed[candidate] { continue }
    primes.push(candidate)
    for multiple in candidate * candidate..limit by candidate { is_crossed[multiple] = true }
  }

  primes
}

pub fn residue(number: Natural, modulus: Modulus) -> Int { Int(number.modulo_word(u64(modulus))) }

// Returns the Jacobi symbol. For a prime, that's 1 if `value` is a square modulo it, -1 if it
// isn't, and 0 if the prime divides it.
pub fn jacobi(value: Int, modulus: Modulus) -> Int {
  require modulus % 2 == 1

  var top = value.floor_mod(modulus), bottom: Int = modulus, sign = 1
  while top != 0 {
    twos = top.trailing_zeros()
    top >>= twos
    if twos % 2 == 1 and bottom % 8 is 3 | 5 { sign = -sign }
    if top % 4 == 3 and bottom % 4 == 3 { sign = -sign }
    (top, bottom) = (bottom % top, top)
  }

  if bottom == 1 { sign } else { 0 }
}
