#!/bin/sh
# Runs the built program on a matrix that's ten thousand rows square, which should take seconds.
set -eu

timeout 30 "$PROGRAM" matrix 10000 > dense
grep 'Plain  *rank 9,999,' dense
grep 'The ranks agree' dense

timeout 30 "$PROGRAM" matrix 10000 --weight 20 > sparse
grep 'Pruning  *removed [1-9]' sparse
grep '64 extracted and checked' sparse
grep 'The ranks agree' sparse
