// What the work tells its caller as it goes, so that it can be shown.
import ./factorization { Factor }
import ./natural { Natural }
import ./powers { Power }
import ./primality { Primality }

pub type Stage =
  | trial_division(limit: Int, found: List<Factor>)
  | piece(Natural)
  | prime_test(Primality)
  | power_test(Power?)
