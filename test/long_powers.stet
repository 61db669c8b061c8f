// A power of a prime of up to 100 digits takes under 30 s, and of one below 65,536 under 5 s.
import error
import /src/powers { Power }
import ./timed { expect_factors, power_of }

fn main() {
  expect_long_base(power_of(1_000_000_007, 10_007))
  expect_long_base(power_of(65_537, 20_011))
  expect_short_base(power_of(2, 430_000))
}

fn expect_long_base(power: Power) { _ = expect_factors(title(power), [power], 30) }

fn expect_short_base(power: Power) {
  _ = expect_factors(title(power), [power], 5)
  lines = expect_factors("{title(power)} with --known", [power], 5, [power.base])
  if not lines[1].ends_with(" s Known {title(power)}") {
    fail error.other("{title(power)}: wrong Known line")
  }
}

fn title(power: Power) -> Text { "{power.base}^{power.exponent}" }
