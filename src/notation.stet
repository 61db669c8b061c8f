// How powers and products are written, in the report and in the answer.
import ./powers { Power }

// Writes "a^b", or just "a" if the exponent is 1.
pub fn raised(base: Str, exponent: Size) -> Text {
  claim if exponent == 1 { result == base } else { result == base + "^" + signed_decimal(exponent) }

  if exponent == 1 { "{base}" } else { "{base}^{exponent}" }
}

pub fn power_text(power: Power) -> Text { raised(power.base.decimal(), power.exponent) }

// Writes "a^b * c".
pub fn product_text<T>(terms: [T], term_text: fn(T) -> Text) -> Text {
  var text = ""
  for at, term in terms {
    if at > 0 { text.add(" * ") }
    text.add(term_text(term))
  }

  text
}
