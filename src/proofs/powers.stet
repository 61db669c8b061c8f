// Facts about the powers that divide a number.
part of powers

proof fn no_higher_power_divides(quotient: Int, remainder: Int, base: Int, exponent: Int) {
  require quotient >= 0, 0 < remainder < base, exponent >= 0
  claim not divides(base.power(exponent + 1), (quotient * base + remainder) * base.power(exponent))
}
