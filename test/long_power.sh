#!/bin/sh
# Factors 65537^1999, which has 9,629 digits. A prime test of it would take half a minute.
set -eu

# Each limb has six digits, and the lowest comes first.
number=$(awk 'BEGIN {
  size = 1; limbs[0] = 1
  for (round = 0; round < 1999; round++) {
    for (at = 0; at < size || carry > 0; at++) {
      carry += limbs[at] * 65537
      limbs[at] = carry % 1000000
      carry = int(carry / 1000000)
    }
    size = at
  }
  printf "%d", limbs[size - 1]
  for (at = size - 2; at >= 0; at--) printf "%06d", limbs[at]
}')

timeout 10 "$PROGRAM" factor --quiet "$number" > out
printf '%s =\n    65537^1999  (prime)\n' "$number" | diff - out
