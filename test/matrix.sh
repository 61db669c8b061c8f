#!/bin/sh
# Runs the built program on a matrix that's ten thousand rows square, which should take seconds.
set -eu

timeout 30 "$PROGRAM" matrix 10000 > dense
grep 'Plain  *rank 9,999,' dense
grep 'The ranks agree' dense

timeout 30 "$PROGRAM" matrix 10000 --weight 20 > sparse
grep 'Pruning  *removed [1-9]' sparse
grep '64 extracted and checked' sparse
grep 'The ranks agree' sparse

# Merging leaves this one with a core of many strips.
timeout 120 "$PROGRAM" matrix 40000 --weight 20 --no-plain > sparse
grep 'removed 5,862 rows in 11 rounds' sparse
grep 'Four Russians  *rank 37,981,' sparse

# Just drawing this one's bits would take about a minute, so it's refused.
code=0
timeout 30 "$PROGRAM" matrix 10000 --weight 1000000 > heavy 2>&1 || code=$?
[ "$code" = 2 ] || { echo "a weight of a million: the exit code was $code"; exit 1; }
