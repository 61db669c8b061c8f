#!/bin/sh
# Starts from known factors, on numbers that the search and the sieve would leave unsplit.
set -eu

# Factors $number with some options, and compares the lines of factors with those given.
expect_factors() {
  options=$1
  shift
  timeout 60 "$PROGRAM" factor "$number" -q $options > out
  printf '%s\n' "$number =" "$@" | diff - out
}

# This is 2^512 + 1, with its factor of 49 digits from a table.
number=13407807929942597099574024998205846127479365820592393377723561443721764030073546
number=${number}976801874298166903427690031858186486050853753882811946569946433649006084097
rest=74164006262753080152478714190193747405994078109751902390582131614441575950470500
rest=${rest}8092818711693940737
known=7455602825647884208337395736200454918783366342657
expect_factors "--known $known" \
  '    2424833                                            (prime)' \
  "  * $known  (probable prime)" \
  "  * $rest  (probable prime)"

# This is 2^298 - 1, which 2^149 + 1 divides. Each half is short enough to sieve.
number=50925899408362152156711142210234454026286709841648406265903511233859532494083417
number=${number}6545849343
expect_factors '--known 713623846352979940529142984724747568191373313 --search-digits 0' \
  '    3                             (prime)' \
  '  * 1193                          (prime)' \
  '  * 650833                        (prime)' \
  '  * 38369587                      (prime)' \
  '  * 86656268566282183151          (probable prime)' \
  '  * 8235109336690846723986161     (probable prime)' \
  '  * 7984559573504259856359124657  (probable prime)'

# RSA-100 takes under a second, where its sieve would take minutes.
number=15226050279225333605356183781326374297180681149613806886579084945801229632589528
number=${number}97654000350692006139
known=37975227936943673922808872755445627854565536638199
timeout 1 "$PROGRAM" factor --sieve-digits 100 --known "$known" "$number" > report
[ "$(sed -n 's/^ *[0-9.]* s  Known  *//p' report)" = "$known" ]
if grep -e Search -e 'Factor base' report; then exit 1; fi

# The first 500 primes after a long number's trial division are all known, from the largest down.
awk 'BEGIN {
  for (candidate = 1000003; count < 500; candidate += 2) {
    for (divisor = 3; divisor * divisor <= candidate && candidate % divisor; divisor += 2) {}
    if (divisor * divisor > candidate) { print candidate; count++ }
  }
}' > primes

# Each limb of their product has six digits, and the lowest comes first.
number=$(awk 'BEGIN { size = 1; limbs[0] = 1 }
{
  for (at = 0; at < size || carry > 0; at++) {
    carry += limbs[at] * $1
    limbs[at] = carry % 1000000
    carry = int(carry / 1000000)
  }
  size = at
}
END {
  printf "%d", limbs[size - 1]
  for (at = size - 2; at >= 0; at--) printf "%06d", limbs[at]
}' primes)

timeout 60 "$PROGRAM" factor --known "$(sort -rn primes | paste -sd , -)" "$number" > report
sed -n 's/^ *[0-9.]* s  Known  *//p' report | diff primes -
sed -n 's/^Piece \([0-9]*\) .*/\1/p' report | diff primes -
sed -n 's/^  [ *] \([0-9]*\)  (prime)$/\1/p' report | diff primes -
