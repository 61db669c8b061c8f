#!/bin/sh
# Runs the jobs that take minutes in a development build. Use `stet build && slow/large.sh`.
set -eu
program=${PROGRAM:-tmp/main}

# At seventy digits, a value can have two large primes.
seventy=2920828240515988222791125870772551965595013318116822979274968572045969
report=$(timeout 60 "$program" factor "$seventy")
echo "$report" | grep 'one or two large primes'
echo "$report" | grep ' 45976288327593117940597012455443881  (probable prime)'
echo "$report" | grep ' 63529013471124955109362288117511849  (probable prime)'

# This has many strips, and its rows are tossed in many parts.
report=$(timeout 60 "$program" matrix 40000 --no-plain)
echo "$report" | grep 'with 800,013,716 bits set'
echo "$report" | grep 'Four Russians  *rank 39,998,'
