# Notes

## Open questions
- The spec asks for unsplit pieces to be labelled, but doesn't say when to give up on one. Here a
  composite piece is left unsplit if it has more digits than `--sieve-digits`, which is 80 unless
  the user sets it, and at most 100. The sieve never gives up on a piece that it has started.

## Rules that must always hold
1. The printed factors multiply back to the number that I gave.
2. A factor's label is honest: "prime" is certain, "probable prime" has passed the test but isn't
   certain, and a composite that wasn't split says so.
3. Every dependency that's reported picks out original relations, at least one and none twice,
   whose exponents sum to even numbers.
4. The fast elimination finds the same rank as the plain one, and pruning loses no dependency.
5. Every relation is true: its root squared equals the product of its factors, modulo the number.
6. A forty-digit product of two primes takes seconds at most, and so does a trial on a matrix that's
   ten thousand rows square.
