# Notes

## Open questions
None.

## Rules that must always hold
1. The printed factors multiply back to the number that I gave. No two have a common divisor above
   1, so an unsplit piece never hides another copy of a listed prime.
2. A factor's label is honest: "prime" is certain, "probable prime" has passed the test but isn't
   certain, and a composite that wasn't split says so. Only one that's over the limit on digits is
   left unsplit, and the exit code is 1 just when there is one. No piece is called prime, probable
   prime or unsplit without the prime test.
3. Every relation is true: its root squared equals the product of its factors, modulo the number.
4. Every dependency that's reported picks out original relations, at least one and none twice,
   whose exponents sum to even numbers.
5. The fast elimination finds the same rank as the plain one, and pruning and merging lose no
   dependency. No rank is printed until it has been checked against the original matrix, and the
   dependencies that are extracted are independent.
6. A forty-digit product of two primes takes seconds at most, and so does a trial on a matrix that's
   ten thousand rows square.
7. Primes of up to six digits never cost me minutes. With the default options they add under 30 s
   to any number that fits on a command line, however many there are and however often they repeat.
8. A perfect power is always recognized, and nothing else is called one.
9. No search or sieve is spent on finding a factor that I gave, whatever primes it has. Every run
   checks that a piece that gets one either divides that factor or has no common divisor with it.
10. A `--known` list is refused before any work if an entry is empty, isn't in digits alone, is 0 or
    1, or doesn't divide my number. The run prints nothing on standard output, and exits with 2. Its
    message names `--known`, and gives the first such entry in full as typed, or says it's empty.
11. Without `--huge`, a trial of more than 100,000 rows is refused before any work, whatever its
    other options. It prints nothing on standard output, exits with 2, and says that such a trial
    may use up memory and that `--huge` runs it anyway. The flag has no other effect.
12. Each stage is shown as it finishes, even in a pipe or a file, so a kill loses none.
13. A run that exits with 0 or 1 has written the whole of its report. One that can't write a line
    stops there, begins no further stage, says so once on standard error, and exits with 101.

## Other rules that a user would notice
- The number and each known factor are in decimal digits alone, and may have zeros in front, which
  don't count toward a length. The number 0 is refused, and 1 is said to have no prime factors.
- A known factor may be my number itself, or a prime that trial division would find. Giving one
  twice is the same as once.
- Each known factor gets one "Known" line, in rising order, before the "Trial division" line. Both
  kinds of line are about my whole number, whatever else is known.
- The pieces that known factors leave are taken from the smallest up. Any piece's own length sets
  its search's depth, and whether it's sieved.
- A power that fits on a command line takes under 30 s if its base is a prime of up to 100 digits.
  It takes under 5 s if that prime is below 65,536, even when it's given to `--known`.
- A list of 10,000 known primes of ten digits, in any order, takes under 30 s if they're all there
  is.
- A search to N digits finds a prime of that length at least nine times in ten, even when all the
  piece's factors are that short.
- A fruitless search to the default depth takes seconds, even at 2,000 digits. Before a sieve of 60
  to 80 digits, it adds at most a quarter. Its effort never depends on the clock.
- With `--search-digits 0` there's no "Search" line. From 1 to 4 no curve is run, since trial
  division has found every such prime.
- A search shows each depth that it finishes, the tenths of a long one, and each divisor with what's
  needed to find it again. Before a piece is left unsplit it says how deep it went, and never that
  there's no such factor.
- The sieve never gives up on a piece that it has started. It extracts at most 32 dependencies at a
  time, and if none splits the piece, it sieves some more, starting with no relations waiting.
- The sieve reports its progress at most once for each tenth of the relations, and when it has them
  all. A short run has fewer reports.
- The same command prints the same thing on any number of cores, apart from the times.
- A factoring run's times count from its start. A matrix trial's are for each method, and the time
  for Four Russians includes the pruning and the checks.
- A rank is that of the matrix before pruning. Relations, rows and columns are numbered from 1.
- A trial extracts at most 64 dependencies. Its weight can be at most 10,000, and two bits that land
  in one column cancel, so a row usually has fewer than its weight.
