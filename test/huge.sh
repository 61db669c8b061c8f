#!/bin/sh
# Runs a trial on each side of the limit that --huge lifts.
set -eu

trial() {
  timeout 120 "$PROGRAM" matrix "$@" --weight 1 --no-plain > out
  sed 's/, in [0-9.]* s$//' out
}

trial 100000 > ordinary
trial 100000 --huge > flagged
grep 'Matrix  *100,000 rows' ordinary
cmp ordinary flagged

trial 100001 --huge > huge
grep 'Four Russians  *rank 25,195$' huge
