#!/bin/sh
# Runs the built program on a matrix that's ten thousand rows square, which should take seconds.
set -eu

timeout 30 "$PROGRAM" matrix 10000 > dense
grep 'Plain  *rank 9,999,' dense
grep 'The ranks agree' dense
