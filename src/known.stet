// Reads the factors that the user already knows.
import ./natural { Natural, divides, is_numeral }

pub table Flaw | wording: Str {
  empty        | "is empty"
  not_digits   | "isn't written in digits alone"
  too_small    | "is less than 2"
  not_divisor  | "doesn't divide NUMBER"
}

// The entry is just as it was typed.
pub data Refusal { entry: Text, flaw: Flaw }

pub spec fn is_factor(entry: [u8], number: Int) -> Bool {
  is_numeral(entry)
    and value_of_digits(entry, 10) > 1
    and divides(value_of_digits(entry, 10), number)
}

pub spec fn are_factors(entries: [Text], number: Int) -> Bool {
  every entry in entries { is_factor(entry, number) }
}

// Empty entries are kept, so that they can be refused.
pub fn entries(lists: [Text]) -> List<Text> {
  claim lists.is_empty() == result.is_empty()
  claim result.join(",") == lists.join(",")
  claim every entry in result { not entry.has(',') }

  if lists.is_empty() { return [] }
  lists.join(",").split(',').map(entry => "{entry}")
}

// Returns the entries' numbers in rising order, each once.
pub fn read(entries: [Text], number: Natural) -> List<Natural> {
  claim succeeds == are_factors(entries, number.value())

  // It's the first wrong entry that's refused.
  claim if fails Refusal(refusal) {
    any at in 0..entries.size {
      refusal.entry == entries[at]
        and are_factors(entries[..at], number.value())
        and not is_factor(entries[at], number.value())
    }
  }

  // No entry is left out.
  claim if succeeds {
    every entry in entries {
      any factor in result { factor.value() == value_of_digits(entry, 10) }
    }
  }

  var factors = entries.map(entry => read_entry(entry, number))
  factors.sort_with((a, b) => a.is_below(b))
  factors.dedup()
  factors
}

fn read_entry(entry: Str, number: Natural) -> Natural {
  claim succeeds == is_factor(entry, number.value())
  claim if succeeds { result.value() == value_of_digits(entry, 10) }

  if entry.is_empty() { fail Refusal { entry, flaw: :empty } }
  factor = Natural.parse(entry) else fail Refusal { entry, flaw: :not_digits }
  if not Natural(1).is_below(factor) { fail Refusal { entry, flaw: :too_small } }
  if not number.modulo(factor).is_zero() { fail Refusal { entry, flaw: :not_divisor } }
  factor
}

pub fn Refusal.message(self) -> Text {
  entry = if @flaw is :empty { "an entry" } else { "the entry \"{@entry}\"" }
  "{entry} of --known {@flaw.wording}"
}
