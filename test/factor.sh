#!/bin/sh
# Runs the built program on numbers of the size that it's meant for. There's no search here, so
# that each goes to the sieve.
set -eu

# Factors a number within a time limit, and compares the exit code and the factors with those given.
expect_factors() {
  seconds=$1 number=$2 expected_code=$3
  shift 3
  code=0
  timeout "$seconds" "$PROGRAM" factor --quiet --search-digits 0 "$number" > out || code=$?
  [ "$code" = "$expected_code" ] || { echo "$number: the exit code was $code"; exit 1; }
  printf '%s\n' "$number =" "$@" > expected
  sed 's/^[ *]*//; s/  */ /g' out | diff expected -
}

# A forty-digit product of two primes should take seconds at most.
expect_factors 10 4767644479788524513103359497637924948383 0 \
  '48514814308861679881 (probable prime)' '98271930908280733543 (probable prime)'

# This is the Fermat number 2^128 + 1.
expect_factors 10 340282366920938463463374607431768211457 0 \
  '59649589127497217 (prime)' '5704689200685129054721 (probable prime)'

# At sixty digits, the base has primes that are longer than the interval.
expect_factors 60 210804674485550529932371422045500878348437553502183329890923 0 \
  '424238421142545883491026664049 (probable prime)' \
  '496901421417272524235845558427 (probable prime)'

# Apart from its times, a report is the same on any number of cores.
for cores in 1 3; do
  STET_CORES=$cores "$PROGRAM" factor -v 34368163797023704969542858971245681904709504898693 > out
  sed 's/^ *[0-9.]* s //' out > "report$cores"
done
cmp report1 report3

# RSA-100 is longer than the sieve takes on unless it's told to.
rsa=15226050279225333605356183781326374297180681149613
rsa=${rsa}80688657908494580122963258952897654000350692006139
expect_factors 10 "${rsa}0" 1 '2 (prime)' '5 (prime)' "$rsa (composite, unsplit)"

# 10^999 + 7 is the first prime with a thousand digits.
prime=$(printf '1%0999d' 7)
expect_factors 30 "$prime" 0 "$prime (probable prime)"
