#!/bin/sh
# Runs the search for medium factors on numbers of the size that it's meant for. That takes seconds
# with --thorough, and is too slow in a development build.
set -eu
. "$(dirname "$0")/helpers.sh"

finished_depths() { untimed | sed -n 's/^Search  *to \([0-9]*\) digits: .* found nothing$/\1/p'; }

expect_factors 0 120 "$(printf '1%0100d' 1)" <<END
    73          (prime)
  * 137         (prime)
  * 401         (prime)
  * 1201        (prime)
  * 1601        (prime)
  * 1676321     (prime)
  * 5964848081  (prime)
  * 129694419029057750551385771184564274499075700947656757821537291527196801  (probable prime)
END

rest=55293737465394924514694517099552200615379969757061180616246815528004460637386355
rest=${rest}99565773930892108210210778168305399196915314944498011438291393118209
expect_factors 1 120 "$fermat_9" --search-digits 15 <<END
    2424833  (prime)
  * $rest  (composite, unsplit)
END

# The search takes out two primes, and what's left is short enough to sieve.
number=42392831039180970594536407322776778914974742925646198642456416248093264931327945
number=${number}308057
expect_factors 0 120 "$number" <<END
    2397857459639                   (prime)
  * 98061458591221                  (prime)
  * 305623773281948146898386336309  (probable prime)
  * 589907034680120207841597552167  (probable prime)
END

number=13305754842715708053072664684558439859103374231966972581090121479721506739470198
number=${number}56026891350359663287636652434415317593848640994909210301359798104126347548192203
number=${number}49302725934770667415017153292933650994055470172011562454002401339476637856778129
number=${number}470133149031225355526632245484368981956
expect_factors 1 120 "$number" --search-digits 17 <<END
    2^2            (prime)
  * 397084451^2    (prime)
  * 21208333337^6  (prime)
  * $rsa_100^2  (composite, unsplit)
END

# These are the first twenty primes after trial division, which a curve can easily find all at once.
number=21828017539334843385372302882864942211180231276611797051925710175623897773952932
number=${number}23753879520096047
expect_factors 0 120 "$number" --sieve-digits 0 <<END
    65537  (prime)
$(printf '  * %s  (prime)\n' 65539 65543 65551 65557 65563 65579 65581 65587 65599 \
  65609 65617 65629 65633 65647 65651 65657 65677 65687 65699)
END

# This is 2^256 + 1, which needs no sieve.
number=115792089237316195423570985008687907853269984665640564039457584007913129639937
expect_factors 0 120 "$number" --sieve-digits 0 --search-digits 25 <<END
    1238926361552897  (prime)
  * 93461639715357977769163558199606896584051237541638188580280321  (probable prime)
END

expect_exit 0 1 factor "$number"
untimed | grep -A 1 '^Search' | tail -n 2 > last
head -n 1 last | grep -q '^Search  *found 1238926361552897 '
tail -n 1 last | grep -q '^Split  *1238926361552897 '
if grep 'Factor base' out; then exit 1; fi

expect_same_on_any_cores factor "$number"

# RSA-100 is searched to 20 digits, and then left.
expect_exit 1 120 factor "$rsa_100"
finished_depths > depths
seq 5 20 | diff - depths
untimed | grep -B 1 '^Sieve' > last
diff - last <<END
Search          stopped at 20 digits, and may have missed a factor
Sieve           skipped, since --sieve-digits is 80
END

# A search that's killed has shown each depth that it finished.
timeout -s KILL 5 "$PROGRAM" factor --search-digits 40 "$rsa_100" > out || true
finished_depths > depths
[ "$(wc -l < depths)" -ge 10 ]
seq 5 "$(tail -n 1 depths)" | diff - depths

# 10^1999 + 33 is a composite with no short factor, and at its length 13 digits is a long depth.
expect_exit 1 120 factor --search-digits 13 "$(printf '1%01999d' 33)"
untimed | sed -n 's/^Search  *to 13 digits: \([0-9]*\)% of .*/\1/p' > tenths
seq 10 10 90 | diff - tenths
