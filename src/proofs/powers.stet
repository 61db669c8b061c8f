// Facts about the powers that divide a number.
part of powers

proof fn no_higher_power_divides(rest: Int, base: Int, exponent: Int) {
  require rest >= 0, base > 0, exponent >= 0, not divides(base, rest)
  claim not divides(base.power(exponent + 1), rest * base.power(exponent))
}
