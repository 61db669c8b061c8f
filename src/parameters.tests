import ./natural { Natural }

test "every size up to the limit has parameters, and the base never shrinks" {
  largest = Natural(10).to_power(max_digits).bit_width()
  sizes = List.filled_by(largest, at => for_bits(at + 1).base_size)
  expect sizes.is_sorted() and sizes.all(size => size > 0 and size % block_size == 0)
}
