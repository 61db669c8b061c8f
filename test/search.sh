#!/bin/sh
# Runs the search for medium factors on numbers of the size that it's meant for. That takes seconds
# with --thorough, and is too slow in a development build.
set -eu

# Factors $number with some options, and compares the exit code and the factors with those given.
expect_factors() {
  options=$1 expected_code=$2
  shift 2
  code=0
  timeout 120 "$PROGRAM" factor --quiet $options "$number" > out || code=$?
  [ "$code" = "$expected_code" ] || { echo "$number: the exit code was $code"; exit 1; }
  printf '%s\n' "$number =" "$@" > expected
  sed 's/^[ *]*//; s/  */ /g' out | diff expected -
}

# Prints a report without its times.
untimed() { sed 's/^ *[0-9.]* s  //' "$1"; }

rsa=15226050279225333605356183781326374297180681149613806886579084945801229632589528
rsa=${rsa}97654000350692006139

number=$(printf '1%0100d' 1)
expect_factors '' 0 '73 (prime)' '137 (prime)' '401 (prime)' '1201 (prime)' '1601 (prime)' \
  '1676321 (prime)' '5964848081 (prime)' \
  '129694419029057750551385771184564274499075700947656757821537291527196801 (probable prime)'

# This is 2^512 + 1.
number=13407807929942597099574024998205846127479365820592393377723561443721764030073546
number=${number}976801874298166903427690031858186486050853753882811946569946433649006084097
rest=55293737465394924514694517099552200615379969757061180616246815528004460637386355
rest=${rest}99565773930892108210210778168305399196915314944498011438291393118209
expect_factors '--search-digits 15' 1 '2424833 (prime)' "$rest (composite, unsplit)"

# The search takes out two primes, and what's left is short enough to sieve.
number=42392831039180970594536407322776778914974742925646198642456416248093264931327945
number=${number}308057
expect_factors '' 0 '2397857459639 (prime)' '98061458591221 (prime)' \
  '305623773281948146898386336309 (probable prime)' \
  '589907034680120207841597552167 (probable prime)'

number=13305754842715708053072664684558439859103374231966972581090121479721506739470198
number=${number}56026891350359663287636652434415317593848640994909210301359798104126347548192203
number=${number}49302725934770667415017153292933650994055470172011562454002401339476637856778129
number=${number}470133149031225355526632245484368981956
expect_factors '--search-digits 17' 1 '2^2 (prime)' '397084451^2 (prime)' \
  '21208333337^6 (prime)' "$rsa^2 (composite, unsplit)"

# These are the first twenty primes after trial division, which a curve can easily find all at once.
number=21828017539334843385372302882864942211180231276611797051925710175623897773952932
number=${number}23753879520096047
set --
for prime in 65537 65539 65543 65551 65557 65563 65579 65581 65587 65599 \
  65609 65617 65629 65633 65647 65651 65657 65677 65687 65699; do
  set -- "$@" "$prime (prime)"
done
expect_factors '--sieve-digits 0' 0 "$@"

# This is 2^256 + 1, which needs no sieve.
number=115792089237316195423570985008687907853269984665640564039457584007913129639937
expect_factors '--sieve-digits 0 --search-digits 25' 0 '1238926361552897 (prime)' \
  '93461639715357977769163558199606896584051237541638188580280321 (probable prime)'
timeout 1 "$PROGRAM" factor "$number" > report
untimed report | grep -A 1 '^Search' | tail -n 2 > last
head -n 1 last | grep -q '^Search  *found 1238926361552897 '
tail -n 1 last | grep -q '^Split  *1238926361552897 '
if grep 'Factor base' report; then exit 1; fi

# Apart from its times, a search is the same on any number of cores.
for cores in 1 3; do
  STET_CORES=$cores "$PROGRAM" factor "$number" > out
  untimed out > "report$cores"
done
cmp report1 report3

# RSA-100 is searched to 20 digits, and then left.
code=0
timeout 120 "$PROGRAM" factor "$rsa" > report || code=$?
[ "$code" = 1 ]
untimed report | sed -n 's/^Search  *to \([0-9]*\) digits: .* found nothing$/\1/p' > depths
seq 5 20 | diff - depths
untimed report | grep -B 1 '^Sieve' > last
printf '%s\n' 'Search          stopped at 20 digits, and may have missed a factor' \
  'Sieve           skipped, since --sieve-digits is 80' | diff - last

# A search that's killed has shown each depth that it finished.
timeout -s KILL 5 "$PROGRAM" factor --search-digits 40 "$rsa" > report || true
untimed report | sed -n 's/^Search  *to \([0-9]*\) digits: .* found nothing$/\1/p' > depths
[ "$(wc -l < depths)" -ge 10 ]
seq 5 "$(tail -n 1 depths)" | diff - depths

# 10^1999 + 33 is a composite with no short factor, and at its length 13 digits is a long depth.
long=$(printf '1%01999d' 33)
code=0
timeout 120 "$PROGRAM" factor --search-digits 13 "$long" > report || code=$?
[ "$code" = 1 ]
untimed report | sed -n 's/^Search  *to 13 digits: \([0-9]*\)% of .*/\1/p' > tenths
seq 10 10 90 | diff - tenths
