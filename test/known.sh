#!/bin/sh
# Starts from known factors, on numbers that the search and the sieve would leave unsplit.
set -eu
. "$(dirname "$0")/helpers.sh"

# This factor of 2^512 + 1 is from a table.
known=7455602825647884208337395736200454918783366342657
rest=74164006262753080152478714190193747405994078109751902390582131614441575950470500
rest=${rest}8092818711693940737
expect_factors 0 60 "$fermat_9" --known "$known" <<END
    2424833                                            (prime)
  * $known  (probable prime)
  * $rest  (probable prime)
END

# This is 2^298 - 1, which 2^149 + 1 divides. Each half is short enough to sieve.
number=50925899408362152156711142210234454026286709841648406265903511233859532494083417
number=${number}6545849343
known=713623846352979940529142984724747568191373313
expect_factors 0 60 "$number" --known "$known" --search-digits 0 <<END
    3                             (prime)
  * 1193                          (prime)
  * 650833                        (prime)
  * 38369587                      (prime)
  * 86656268566282183151          (probable prime)
  * 8235109336690846723986161     (probable prime)
  * 7984559573504259856359124657  (probable prime)
END

# RSA-100 takes under a second, where its sieve would take minutes.
expect_exit 0 1 factor --sieve-digits 100 --known "$rsa_p" "$rsa_100"
[ "$(untimed | sed -n 's/^Known  *//p')" = "$rsa_p" ]
if grep -e Search -e 'Factor base' out; then exit 1; fi
