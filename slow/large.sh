#!/bin/sh
# Runs the jobs that are too long for the gate, in about twenty minutes. Use
# `stet build && slow/large.sh`.
set -eu
program=${PROGRAM:-tmp/main}

# This has many strips, and its rows are tossed in many parts.
report=$(timeout 60 "$program" matrix 40000 --no-plain)
echo "$report" | grep 'with 800,013,716 bits set'
echo "$report" | grep 'Four Russians  *rank 39,998,'

# The gate runs this for short primes, since it only gets a development build there.
stet build test/rates.stet -o tmp/rates
for digits in 12 14 15 20; do tmp/rates "$digits" 200; done

expect_split() {
  report=$(timeout 3600 "$program" factor --quiet --sieve-digits 100 "$1")
  echo "$report" | grep " $2  (probable prime)"
  echo "$report" | grep " $3  (probable prime)"
}

ninety=382706284159102255102121591646877019058659013
ninety=${ninety}722509385618724265253879697803008490790534677
expect_split "$ninety" \
  572997527700850733699664476326196226136939279 667902156043690113516517119834841711114871963

# RSA-100 is as long as a piece can be.
rsa=15226050279225333605356183781326374297180681149613
rsa=${rsa}80688657908494580122963258952897654000350692006139
expect_split "$rsa" 37975227936943673922808872755445627854565536638199 \
  40094690950920881030683735292761468389214899724061
