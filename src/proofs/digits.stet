// Facts about decimal digits that are taken in groups.
part of natural

proof fn joining_digits(high: [u8], low: [u8]) {
  claim value_of_digits(high + low, 10)
    == value_of_digits(high, 10) * 10.power(low.size) + value_of_digits(low, 10)

  if low.size > 0 { joining_digits(high, low[..low.size - 1]) }
}

proof fn short_digits_fit(group: [u8]) {
  require group.size <= group_digits
  claim if is_numeral(group) { value_of_digits(group, 10) < group_limit }
}

proof fn last_group(high: Int, low: Int) {
  require high > 0, 0 <= low < group_limit
  claim signed_decimal(high * group_limit + low)
    == signed_decimal(high) + zero_padded(low, group_digits)

  number_reads_back(low, group_digits)
  prove zero_padded(low, group_digits).size == group_digits
  joining_digits(decimal(high), zero_padded(low, group_digits))
  one_decimal(decimal(high) + zero_padded(low, group_digits))
}
