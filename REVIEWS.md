# Reviews

## 2027-01-07, after `--known`
I saw no wrong answer, panic or lost line. Nothing that this review found is still open.

### What I tried
- 17,000 numbers built from known primes, with repeated primes, extreme seeds, every table width and
  low limits. 12,000 had the search off, and nearly 2,500 had overlapping, repeated or zero-padded
  `--known` lists. I checked the factors, labels, exit codes and "Known" lines.
- 1,057 numbers that a hunter would try, against another prime test: 2^n ± 1, 10^n ± 1, n! ± 1,
  Fibonacci numbers, strong pseudoprimes and the neighbors of 2^64. Also every fourth 2^n - 1 from
  300 to 400, and 2^2520 - 1, with each algebraic factor 2^d - 1 known.
- Every relation and tried dependency of verbose runs from 30 to 72 digits, from the printed text,
  and a product of two primes with 79 digits. I sieved nothing longer.
- The search's rate on primes that begin with 9: it found 200 of 200 at 5 digits, 197 of 200 at 8,
  188 of 200 at 12 and 97 of 100 at 16. It split all of 2,000 pieces that had only short factors.
- 3,000 matrix trials, many at the edges of words and strips, with the ranks and dependencies of
  those under 600 rows worked out again. Also trials of 100,000 rows, and sparse ones of 1,000,000.
- About 40 odd command lines, such as empty, signed, spaced and non-UTF-8 entries of `--known`, and
  a full or closed standard output.

## 2027-01-07, a second look
I looked where the review above didn't, and found no new bug.

### What I tried
- Sieves of 81, 84, 85, 88 and 96 digits, and one just below 10^100, which took 18 minutes. Also
  neighboring primes, p^2 * q, and a factor of 6 to 8 digits with the search off, at 69 to 78 digits.
  I checked every relation, and each tried dependency's exponents, x, y and gcd, from the printed text.
- 220,000 numbers of 10 to about 55 digits with the search off, in shapes that are awkward for a
  sieve: close primes, one prime near a small multiple of the other, and repeated five-digit primes.
- The search's rate at every depth from 5 to 18, on primes that begin with 99 and are 11 modulo 12.
  The worst was 924 of 1,000, at 9 digits. It also found a prime of 24 digits and one of 27.
- About 1,000 finds, repeated from their printed sigma, B1 and B2 with separate code. All but five
  had a point whose order is within those bounds. The five were stage 2 finds, which README.md says
  may need a larger B1.
- A six-digit factor at the top and bottom of each length from 60 to 760 bits, and of some up to
  5,600. Before a sieve of 60 to 75 digits, the search never added as much as a quarter.
- Long numbers: 2^10080 - 1, 10^2520 - 1, the Fermat numbers F12 to F14, 2^19937 - 1, 1477! + 1,
  20000!, and products of 40 to 300 medium primes. None took over 25 s. Also seven numbers b^n - 1,
  with and without every b^d - 1 known.
- Eight commands on one, three and four cores, which printed the same apart from the times. Seven
  did under valgrind too, which hides AVX-512. The eighth, a 67-digit sieve, was too slow there.
- A reader that stalls for 70 s, a non-blocking pipe, a file limit that cuts off the last byte, a
  terminal that closes, and signals. Each run wrote its whole report, or didn't exit with 0 or 1.
- Trials of 10,000 rows at five table widths and nine densities, none over 2 s. Also both ranks of
  a dense 60,000 and a sparse 100,000, a trial with the rank check's own seed, and about 30 more
  odd command lines.

I didn't search deeper than 24 digits, or run a trial that uses up the machine's memory.
