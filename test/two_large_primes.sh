#!/bin/sh
# Splits numbers from 66 digits, where a value can first have two large primes, to the default
# limit. That takes seconds with --thorough, and minutes in a development build.
set -eu
. "$(dirname "$0")/helpers.sh"

expect_split() {
  number=$1
  "$PROGRAM" factor "$number" > out
  grep -q 'one or two large primes' out
  printf '%s =\n    %s (probable prime)\n  * %s (probable prime)\n' "$@" > expected
  tail -n 3 out | sed 's/  *(/ (/' | diff expected -
}

# These have 66, 70, 75 and 80 digits.
expect_split 179883079799066394123234378620454204938947203790587101220286739341 \
  303697039298008168222837728956597 592310943217832607569634002540153
expect_split 2920828240515988222791125870772551965595013318116822979274968572045969 \
  45976288327593117940597012455443881 63529013471124955109362288117511849
expect_split 109675867537137253953869757627666246913496243775853862285221388240614495679 \
  7773457949884161917764866200787991057 14109019209240286130484158126818788047
expect_split 60187270061920028150996565793824637520798927606826588574463442316895742252435331 \
  7561087960064295588263914773392308785949 7960133565409312693771286417810068562719

# One more digit is past the default limit.
longer=219802183924300422523256103289473842091281767025329408768075384501861503273794143
expect_factors 1 600 "$longer" <<END
    $longer  (composite, unsplit)
END
