# What the shell scripts share. This has no #! line, so it isn't run as a test.

rsa_p=37975227936943673922808872755445627854565536638199
rsa_q=40094690950920881030683735292761468389214899724061
rsa_100=15226050279225333605356183781326374297180681149613
rsa_100=${rsa_100}80688657908494580122963258952897654000350692006139

# This is the Fermat number 2^512 + 1.
fermat_9=13407807929942597099574024998205846127479365820592393377723561443721764030073546
fermat_9=${fermat_9}976801874298166903427690031858186486050853753882811946569946433649006084097

# A product of two primes, whose sieve takes about a minute.
ninety_digits=382706284159102255102121591646877019058659013
ninety_digits=${ninety_digits}722509385618724265253879697803008490790534677

# expect_exit CODE SECONDS ARGUMENT...
# Runs the program within a time limit, and leaves its standard output in the file `out`.
expect_exit() (
  expected=$1 seconds=$2
  shift 2
  code=0
  timeout "$seconds" "$PROGRAM" "$@" > out || code=$?
  [ "$code" = "$expected" ] || { echo "$*: the exit code was $code"; exit 1; }
)

# expect_factors CODE SECONDS NUMBER OPTION...
# Factors a number quietly. Standard input has the lines of factors that it has to print.
expect_factors() (
  code=$1 seconds=$2 number=$3
  shift 3
  { echo "$number ="; cat; } > expected
  expect_exit "$code" "$seconds" factor --quiet "$@" "$number"
  diff expected out
)

# Prints the report in `out` without its times.
untimed() { sed 's/^ *[0-9.]* s  //' out; }

# expect_same_on_any_cores ARGUMENT...
# Apart from its times, the report has to be the same on one core as on three.
expect_same_on_any_cores() (
  for cores in 1 3; do
    STET_CORES=$cores "$PROGRAM" "$@" > out
    untimed > "report$cores"
  done
  cmp report1 report3
)
