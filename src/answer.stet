// The last thing that a factoring run prints: the number, and a labelled line for each factor.
import ./factorization { Factor, Factorization }

// A factor that's longer than this doesn't push the other factors' labels off the screen.
const max_aligned = 56

// The text states just this number and these factors, in decimal. Its labels may be in any column.
pub spec fn states(printed: [u8], number: Int, factors: [Factor]) -> Bool {
  if factors.size == 0 {
    return printed == signed_decimal(number) + " has no prime factors"
  }

  any width: Size {
    printed == signed_decimal(number) + " =" + factor_lines(factors, width)
  }
}

spec fn factor_lines(factors: [Factor], width: Int) -> [u8] {
  last = factors.last() else return []
  sign = if factors.size == 1 { "\n    " } else { "\n  * " }
  label = match last.standing {
    :prime => "  (prime)"
    :probable_prime => "  (probable prime)"
    :unsplit => "  (composite, unsplit)"
  }

  factor_lines(factors[..factors.size - 1], width)
    + sign
    + written(last).pad_end(width, ' ')
    + label
}

spec fn written(factor: Factor) -> [u8] {
  base = signed_decimal(factor.base.value())
  if factor.exponent == 1 { base } else { base + "^" + signed_decimal(factor.exponent) }
}

pub fn text(found: Factorization) -> Text {
  claim states(result, found.number.value(), found.factors)

  if found.factors.is_empty() { return "{found.number.decimal()} has no prime factors" }

  powers = found.factors.map(power_text)
  width: Size = powers.map(power => power.size).filter(size => size <= max_aligned).max() else 0
  var lines = ""
  for at, factor in found.factors {
    invariant lines == factor_lines(found.factors[..at], width)

    sign = if at == 0 { " " } else { "*" }
    prove powers[at] == written(factor)
    lines.add("\n  {sign} {powers[at].pad_end(width)}  ({factor.standing.label})")
  }

  "{found.number.decimal()} ={lines}"
}

fn power_text(factor: Factor) -> Text {
  claim result == written(factor)

  base = factor.base.decimal()
  if factor.exponent == 1 { base } else { "{base}^{factor.exponent}" }
}
