#!/bin/sh
# Runs the jobs that are too long for the gate, in about twenty minutes. Use
# `stet build && slow/large.sh`.
set -eu
. "$(dirname "$0")/../test/helpers.sh"
program=${PROGRAM:-tmp/main}

# This has many strips, and its rows are tossed in many parts.
report=$(timeout 60 "$program" matrix 40000 --no-plain)
echo "$report" | grep 'with 800,013,716 bits set'
echo "$report" | grep 'Four Russians  *rank 39,998,'

# The gate runs this for short primes, since it only gets a development build there.
stet build test/rates.stet -o tmp/rates
for digits in 12 14 15 20; do tmp/rates "$digits" 200; done

expect_split() {
  report=$(timeout 3600 "$program" factor --quiet --sieve-digits 100 "$1")
  echo "$report" | grep " $2  (probable prime)"
  echo "$report" | grep " $3  (probable prime)"
}

expect_split "$ninety_digits" \
  572997527700850733699664476326196226136939279 667902156043690113516517119834841711114871963

# RSA-100 is as long as a piece can be.
expect_split "$rsa_100" "$rsa_p" "$rsa_q"
