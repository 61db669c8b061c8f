#!/bin/sh
# Runs the built program on numbers of the size that it's meant for. There's no search here, so
# that each goes to the sieve.
set -eu
. "$(dirname "$0")/helpers.sh"

# A forty-digit product of two primes should take seconds at most.
expect_factors 0 10 4767644479788524513103359497637924948383 --search-digits 0 <<END
    48514814308861679881  (probable prime)
  * 98271930908280733543  (probable prime)
END

# This is the Fermat number 2^128 + 1.
expect_factors 0 10 340282366920938463463374607431768211457 --search-digits 0 <<END
    59649589127497217       (prime)
  * 5704689200685129054721  (probable prime)
END

# At sixty digits, the base has primes that are longer than the interval.
number=210804674485550529932371422045500878348437553502183329890923
expect_factors 0 60 "$number" --search-digits 0 <<END
    424238421142545883491026664049  (probable prime)
  * 496901421417272524235845558427  (probable prime)
END

expect_same_on_any_cores factor -v 34368163797023704969542858971245681904709504898693

# RSA-100 is longer than the sieve takes on unless it's told to.
expect_factors 1 10 "${rsa_100}0" --search-digits 0 <<END
    2  (prime)
  * 5  (prime)
  * $rsa_100  (composite, unsplit)
END

# 10^999 + 7 is the first prime with a thousand digits.
prime=$(printf '1%0999d' 7)
expect_factors 0 30 "$prime" --search-digits 0 <<END
    $prime  (probable prime)
END
