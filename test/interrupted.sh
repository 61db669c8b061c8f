#!/bin/sh
# A long run's finished stages reach a file as it goes, and are still there if it's killed.
set -eu
. "$(dirname "$0")/helpers.sh"

# Kills a run once it has shown one stage, which has to be before it shows a later one.
expect_shown_early() {
  shown=$1 later=$2
  shift 2
  : > out
  "$PROGRAM" "$@" > out &
  run=$!
  for _ in $(seq 600); do
    if grep -q "$shown" out; then break; fi
    sleep 0.1
  done

  kill -KILL "$run" || true
  wait "$run" || true
  grep -q "$shown" out || { echo "$*: $shown was lost"; exit 1; }
  if grep -q "$later" out; then echo "$*: $shown was held back until $later"; exit 1; fi
}

expect_shown_early Pruning 'Four Russians' matrix 80000 --table-width 1 --no-plain
expect_shown_early Polynomials Matrix factor --sieve-digits 90 --search-digits 0 "$ninety_digits"
