expect entries([]) == []
expect entries([""]) == [""]
expect entries(["3,,5,", "07"]) == ["3", "", "5", "", "07"]

test "the numbers come out in rising order, each once" (drawn: List<(u8, u8)>) {
  // 55,440 has 120 divisors, of 1 to 5 digits.
  divisors = List.filled_by(55_439, at => at + 2).filter(divisor => 55_440 % divisor == 0)
  picked = drawn.map(((at, _)) => divisors[Int(at) % divisors.size])
  typed = List.filled_by(drawn.size, at => "0".repeat(Int(drawn[at].1 % 3)) + "{picked[at]}")
  expect read(typed, Natural(55_440))
    == divisors.filter(divisor => picked.has(divisor)).map(divisor => Natural(u64(divisor)))
}

test "the first wrong entry is refused, whatever is wrong with a later one" {
  wrong: List<Refusal> = [
    Refusal { entry: "", flaw: :empty },
    Refusal { entry: "+3", flaw: :not_digits },
    Refusal { entry: " 3", flaw: :not_digits },
    Refusal { entry: "3^1", flaw: :not_digits },
    Refusal { entry: "٣", flaw: :not_digits },
    Refusal { entry: "00", flaw: :too_small },
    Refusal { entry: "01", flaw: :too_small },
    Refusal { entry: "09", flaw: :not_divisor },
    Refusal { entry: "30", flaw: :not_divisor },
  ]

  (first, later) = (wrong[each(0..wrong.size)], wrong[each(0..wrong.size)])
  expect read(["5", first.entry, "3", later.entry], Natural(15)) fails Refusal {
    entry: first.entry,
    flaw: first.flaw,
  }
}
