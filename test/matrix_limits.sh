#!/bin/sh
# A trial that's ten thousand rows square takes seconds, at both ends of each option's range. One
# beyond the range of --weight is refused.
set -eu
. "$(dirname "$0")/helpers.sh"

ends() { "$PROGRAM" matrix --help | sed -n "s/^ *$1 N .*(\([0-9]*\) to \([0-9]*\)).*/\1 \2/p"; }

# A development build is about a hundred times slower, and the narrowest tables do six times the
# work. So the limit grows with the time of an ordinary trial.
start=$(date +%s)
timeout 30 "$PROGRAM" matrix 10000 > out
seconds=$((20 + 10 * ($(date +%s) - start)))

for option in --weight --table-width; do
  values=$(ends "$option")
  [ -n "$values" ] || { echo "--help gives no range for $option"; exit 1; }
  for value in $values; do
    timeout "$seconds" "$PROGRAM" matrix 10000 "$option" "$value" > out \
      || { echo "$option $value: the exit code was $?"; exit 1; }
    grep -q 'The ranks agree' out
  done
done

# Just drawing this one's bits would take about a minute.
expect_exit 2 30 matrix 10000 --weight 1000000
