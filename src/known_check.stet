// Checks that a search or a sieve won't be spent on finding a factor that's already known.
part proofs/known_check

import ./factorization { share_nothing }
import ./natural { Natural, divides }

// Splitting the piece could turn up all or part of a factor that's already known.
pub spec fn hides_any(piece: Natural, known: [Natural]) -> Bool {
  any factor in known {
    not divides(piece.value(), factor.value()) and not share_nothing(piece, factor)
  }
}

// Panics unless the piece divides each known factor or is coprime to it.
pub fn check_hides_none(piece: Natural, known: [Natural]) {
  require not piece.is_zero()
  claim not hides_any(piece, known)

  // One gcd with this product stands for one with each factor that the piece doesn't divide.
  var product = Natural(1)
  for at, factor in known {
    invariant every earlier in known[..at] {
      divides(piece.value(), earlier.value()) or keeps_common_divisors(product, piece, earlier)
    }

    remainder = factor.modulo(piece)
    if not remainder.is_zero() {
      next = product.times_modulo(remainder, piece)
      prove every d: Natural {
        if divides(d.value(), piece.value())
            and (divides(d.value(), product.value()) or divides(d.value(), factor.value())) {
          divides(d.value(), next.value())
        }
      } by {
        divides_reduced_product(d.value(), product.value(), factor.value(), piece.value())
      }

      product = next
    }
  }

  if not piece.gcd(product).is_one() { panic("a known factor was left in a piece") }
}
