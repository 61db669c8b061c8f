# Notes

## Open questions
None.

## Rules that must always hold
1. The printed factors multiply back to the number that I gave.
2. A factor's label is honest: "prime" is certain, "probable prime" has passed the test but isn't
   certain, and a composite that wasn't split says so. Only one that's over the limit on digits is
   left unsplit, and the exit code is 1 just when there is one. No piece is called prime, probable
   prime or unsplit without the prime test.
3. Every dependency that's reported picks out original relations, at least one and none twice,
   whose exponents sum to even numbers.
4. The fast elimination finds the same rank as the plain one, and pruning and merging lose no
   dependency. No rank is printed until it has been checked against the original matrix, and the
   dependencies that are extracted are independent.
5. Every relation is true: its root squared equals the product of its factors, modulo the number.
6. A forty-digit product of two primes takes seconds at most, and so does a trial on a matrix that's
   ten thousand rows square.
7. Each stage is shown as it finishes, even in a pipe or a file, so a kill loses none.
8. No trial of more than 100,000 rows starts unless I said `--huge`.
9. A run that exits with 0 or 1 has written the whole of its report.
10. No two listed factors have a common divisor above 1, so an unsplit piece never hides another
    copy of a listed prime.
11. No search or sieve is spent on finding a factor that I gave, whatever primes it has. Every run
    checks that a piece that gets one either divides that factor or has no common divisor with it.
12. A mistyped factor that doesn't divide my number is always refused, before any work.
13. Primes of up to six digits never cost me minutes, however long my number is.
14. A perfect power is always recognized, and nothing else is called one.

## Other rules that a user would notice
- The number is written in decimal digits alone, and may have zeros in front. 0 is refused, and 1 is
  reported as having no prime factors.
- The factors are listed in rising order, each once, with an exponent if it's repeated.
- With the default options, primes of up to six digits add under 30 s to a run, however many there
  are and however often they're repeated, in any number that fits on a command line.
- A power that fits on a command line takes under 30 s if its base is a prime of up to 100 digits.
  It takes under 5 s if that prime is below 65,536, even when it's given to `--known`.
- It's the whole number's length, without zeros in front, that sets how far trial division goes.
- `--known` takes whole numbers in any order, with commas between them. Each is in digits alone, and
  may have zeros in front. One may be my number itself, or a prime that trial division would find.
  Giving one twice is the same as once, and giving the option twice joins its lists.
- A list of 10,000 primes of ten digits, in any order, takes under 30 s if they're all there is.
- The list is refused if an entry is empty, isn't in digits alone, is 0 or 1, or doesn't divide my
  number. The run prints nothing on standard output, and exits with 2. Its message names `--known`,
  and gives the first such entry in full, as I typed it, or says that it's empty.
- Each known factor gets one "Known" line, in rising order, before the "Trial division" line. It
  gives the highest power that divides my whole number, whatever else is known. Trial division still
  lists every small prime of my number.
- Known factors are divided out as often as they go, before any search or sieve. Where they have a
  common divisor, with each other or with what's left, that becomes a piece too. Those pieces are
  taken from the smallest up, each within the limits for its own length.
- Each piece is tested for being a perfect power first. One that is gets no prime test.
- A composite piece is searched, upward from short factors, before it's sieved or left unsplit. The
  search stops when the piece splits. The sieve never gives up on a piece that it has started.
- A piece that's too long to sieve is searched to `--search-digits`, which is 0 to 40. That finds a
  prime of so many digits at least nine times in ten, and practically always one that's five digits
  shorter, even when all the piece's factors are that short.
- Without the option, such a piece is searched to 20 digits if it has up to 200. A longer one is
  searched less deeply, so that a fruitless search takes seconds, even at 2,000 digits.
- A piece that can be sieved gets only the search that the sieve's time justifies, which adds at
  most a quarter from 60 to 80 digits. A `--search-digits` that's given caps that, and the default
  of 20 doesn't.
- With `--search-digits 0` there's no search, and no "Search" line. From 1 to 4 no curve is run,
  since trial division has found every such prime.
- Each part of a split is a piece in its own right, whose own length sets its depth. Its search
  carries on from where its parent's stopped.
- A search shows each depth that it finishes, the tenths of a long one, and each find with what's
  needed to repeat it. Before a piece is left unsplit it says how deep it went, and never that
  there's no such factor. Its effort never depends on the clock.
- A find is kept even if another program needs a larger B1 to repeat it.
- A run stops at the first line that can't be written, begins no further stage, says so once on
  standard error, and exits with 101.
- The same command prints the same thing on any number of cores, apart from the times.
- A factoring run's times count from its start. A matrix trial's are for each method, and the time
  for Four Russians includes the pruning and the checks.
- A rank is that of the matrix before pruning. Relations, rows and columns are numbered from 1.
- The sieve extracts at most 32 dependencies at a time, and sieves some more if none splits the
  piece, starting again with no relations waiting. A matrix trial extracts at most 64.
- The sieve reports its progress at most once for each tenth of the relations, and when it has them
  all. A short run has fewer reports.
- Without `--huge`, a trial of more than 100,000 rows is refused before any work, whatever its other
  options. It prints nothing on standard output, exits with 2, and says that such a trial may use up
  memory and that `--huge` runs it anyway. At 100,000 rows or fewer the flag changes nothing.
- Even with `--huge`, a trial's size can be at most 1,000,000. A dense one of that size needs over
  30 GB.
- A trial's weight can be at most 10,000. Two bits that land in one column cancel, so a row usually
  has fewer than its weight.
