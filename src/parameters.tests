import ./cofactors
import ./factor_base
import ./natural { Natural }

test "every size up to the limit has parameters, and the base never shrinks" {
  largest = Natural(10).to_power(max_digits).bit_width()
  sizes = List.filled_by(largest, at => for_bits(at + 1).base_size)
  expect sizes.is_sorted() and sizes.all(size => size > 0 and size % block_size == 0)
}

test "every size keeps within what the base and the splitting of cofactors can hold" {
  for bits in 1..=Natural(10).to_power(max_digits).bit_width() {
    expect for_bits(bits).base_size <= factor_base.max_size
    expect for_bits(bits).tier.pair_bits <= cofactors.max_bits
  }
}

test "two large primes are taken by every number of 66 digits or more, and by none of 64" {
  for digits in 1..=max_digits {
    (least, most) = (Natural(10).to_power(digits - 1), Natural(10).to_power(digits))
    if digits >= 66 { expect for_bits(least.bit_width()).tier.pair_bits > 0 }
    if digits <= 64 { expect for_bits(most.bit_width()).tier.pair_bits == 0 }
  }
}
