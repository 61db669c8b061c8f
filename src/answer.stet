// The last thing that a factoring run prints: the number, and a labelled line for each factor.
import ./factorization { Factor, Factorization }
import ./notation { power_text }
import ./powers { Power }

// A factor that's longer than this doesn't push the other factors' labels off the screen.
const max_aligned = 56

// The text states just this number and these factors, in decimal. Its labels may be in any column.
pub spec fn states(printed: [u8], number: Int, factors: [Factor]) -> Bool {
  if factors.size == 0 {
    return printed == signed_decimal(number) + " has no prime factors"
  }

  any width: Size {
    printed == signed_decimal(number) + " =" + factor_lines(factors, width)
  }
}

spec fn factor_lines(factors: [Factor], width: Int) -> [u8] {
  last = factors.last() else return []
  sign = if factors.size == 1 { "\n    " } else { "\n  * " }
  label = match last.standing {
    :prime => "  (prime)"
    :probable_prime => "  (probable prime)"
    :unsplit => "  (composite, unsplit)"
  }

  factor_lines(factors[..factors.size - 1], width)
    + sign
    + written(last.power).pad_end(width, ' ')
    + label
}

// This is what `power_text` is proved against, so it mustn't call it.
spec fn written(power: Power) -> [u8] {
  base = signed_decimal(power.base.value())
  if power.exponent == 1 { base } else { base + "^" + signed_decimal(power.exponent) }
}

pub fn text(found: Factorization) -> Text {
  claim states(result, found.number.value(), found.factors)

  if found.factors.is_empty() { return "{found.number.decimal()} has no prime factors" }

  powers = found.factors.map(factor => power_text(factor.power))
  width: Size = powers.map(power => power.size).filter(size => size <= max_aligned).max() else 0
  var lines = ""
  for at, factor in found.factors {
    invariant lines == factor_lines(found.factors[..at], width)

    sign = if at == 0 { " " } else { "*" }
    prove powers[at] == written(factor.power)
    lines.add("\n  {sign} {powers[at].pad_end(width)}  ({factor.standing.label})")
  }

  "{found.number.decimal()} ={lines}"
}
