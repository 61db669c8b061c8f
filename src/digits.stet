// Reads and writes a number in decimal.
part of natural

// The most decimal digits that always fit in an Int.
const group_digits = 18
const group_limit: u64 = 1_000_000_000_000_000_000

pub spec fn is_numeral(text: [u8]) -> Bool {
  text.size > 0 and every byte in text { '0' <= byte <= '9' }
}

// Reads one or more decimal digits, and nothing else.
pub fn Natural.parse(text: Str) -> Natural? {
  claim (result is not none) == is_numeral(text)
  claim if result is some(number) { number.value() == value_of_digits(text, 10) }

  if text.is_empty() { return none }
  var number = Natural(0), done: Size = 0
  while done < text.size {
    invariant done <= text.size and every at in 0..done { '0' <= text.bytes[at] <= '9' }
    invariant number.value() == value_of_digits(text.bytes[..done], 10)

    end = min(done + group_digits, text.size)
    group = text.bytes[done..end]
    proof short_digits_fit(group)
    low = try group.parse_digits(10)
    proof joining_digits(text.bytes[..done], group)
    number = number.times_word(u64(10).pow(group.size)).plus(Natural(u64(low)))
    done = end
  }

  number
}

pub fn Natural.decimal(self) -> Text {
  claim result == signed_decimal(@value())

  var rest = copy self, digits = ""
  loop {
    invariant signed_decimal(@value()) == signed_decimal(rest.value()) + digits.bytes

    (quotient, group) = rest.divide_by_word(group_limit)
    if quotient.is_zero() { return "{Int(group)}{digits}" }
    proof last_group(quotient.value(), group)
    digits = Int(group).zero_pad(group_digits) + digits
    rest = quotient
  }
}

pub Natural is Shown {
  fn text(self) -> Text { @decimal() }
}
