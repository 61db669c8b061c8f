// What the work tells its caller as it goes, so that it can be shown.
import ./bit_matrix
import ./dependencies { PruningSummary, Solution }
import ./natural { Natural }
import ./powers { Power }
import ./primality { Primality }
import ./relations { Relation }
import ./squares { Congruence }

pub type Stage =
  | known(Power)
  | trial_division(limit: Int, found: List<Power>)
  | piece(Natural)
  | power_test(Power?)
  | prime_test(Primality)
  | searching(Effort, tenths: Int)
  | searched(Effort)
  | curve_divisor(CurveDivisor)
  | search_ended(digits: Int)
  | too_long(digit_limit: Int)
  | lucky_divisor(Int)
  | factor_base(BaseSummary)
  | sieving(Progress)
  | relations(Frozen<List<Relation>>)
  | matrix(bit_matrix.Summary)
  | pruned(PruningSummary)
  | solved(Solution)
  | attempt(Attempt)
  | split(Natural, Natural)
  | regrouped(List<Power>)

// What a search spends on the depth of this many digits.
pub data Effort { digits: Int, curve_count: Size, b1: Size, b2: Size }

// The curve with this sigma found the divisor, in its first stage or its second.
pub data CurveDivisor { divisor: Natural, sigma: Int, stage: Int, effort: Effort }

pub data BaseSummary {
  multiplier: Int,
  prime_count: Int,
  largest_prime: Int,
  large_limit: Int,
  takes_pairs: Bool,
  width: Int,
}

// Of the relations that have been found, `paired` are products of partial ones.
pub data Progress { found: Int, wanted: Int, paired: Int, waiting: Int, polynomial_count: Int }

// The dependency at this position of the solution was tried.
pub data Attempt { position: Int, rows: List<u32>, congruence: Congruence, splits: Bool }
