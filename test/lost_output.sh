#!/bin/sh
# A run whose output can't be written stops there, however much work is left.
set -eu
. "$(dirname "$0")/helpers.sh"

# Runs a command with the caller's standard output, and keeps its exit code and its errors.
run() {
  seconds=$1
  shift
  code=0
  timeout "$seconds" "$PROGRAM" "$@" 2> errors || code=$?
  echo "$code" > code
}

expect_ended() {
  [ "$(cat code)" = "$2" ] || { echo "$1: the exit code was $(cat code)"; exit 1; }
  [ "$(cat errors)" = "$3" ] || { echo "$1: it said $(cat errors)"; exit 1; }
}

lost="qsieve: the report couldn't be written"

run 1 factor --sieve-digits 100 "$rsa_100" > /dev/full
expect_ended 'a sieve' 101 "$lost: the disk is full"

run 10 matrix 100000 > /dev/full
expect_ended 'a trial' 101 "$lost: the disk is full"

run 10 factor --quiet --search-digits 0 "$rsa_100" > /dev/full
expect_ended 'an unsplit piece' 101 "$lost: the disk is full"

# A file of 512 bytes fills up just before the sieve would start.
(ulimit -f 1; run 30 factor --sieve-digits 100 --search-digits 0 "$rsa_100" > out)
expect_ended 'a file that fills' 101 "$lost: it's too large"
grep -q 'Prime test' out

# One of 1,024 bytes fills up during a search that would take hours.
(ulimit -f 2; run 30 factor --search-digits 40 "$rsa_100" > out)
expect_ended 'a search' 101 "$lost: it's too large"
grep -q 'Search' out

# This prints more than a pipe holds.
run 30 matrix 2000 --verbose | head -n 1 > out
expect_ended 'a closed pipe' 141 ''
