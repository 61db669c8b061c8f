#!/bin/sh
# Runs sparse trials of more than ten thousand rows.
set -eu

# Merging leaves this one with a core of many strips.
timeout 120 "$PROGRAM" matrix 40000 --weight 20 --no-plain > sparse
grep 'removed 5,862 rows in 11 rounds' sparse
grep 'Four Russians  *rank 37,981,' sparse

trial() {
  timeout 120 "$PROGRAM" matrix "$@" --weight 1 --no-plain > out
  sed 's/, in [0-9.]* s$//' out
}

# These are on each side of the limit that --huge lifts.
trial 100000 > ordinary
trial 100000 --huge > flagged
grep 'Matrix  *100,000 rows' ordinary
cmp ordinary flagged

trial 100001 --huge > huge
grep 'Four Russians  *rank 25,195$' huge
