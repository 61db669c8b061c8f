// Splits a number in two: gathers relations, finds dependencies among them, and tries each.
import parallel
import ./coefficients { Chooser }
import ./dependencies
import ./factor_base { FactorBase, LuckyDivisor }
import ./matrix { Matrix }
import ./natural { Natural }
import ./parameters
import ./pool { Pool }
import ./relations { Relation }
import ./sieve { Sieve }
import ./squares
import ./stages { BaseSummary, Progress, Stage }
import ./tiles { TableWidth, default_table_width }

// The sieve gathers `surplus` more relations than there are columns, and tries that many
// dependencies. Each has at least an even chance, and if they all fail it gathers as many again.
pub data Settings {
  table_width: TableWidth = default_table_width,
  seed: Int = 1,
  surplus: Size = 32,
} where surplus > 0

// Families are sieved in batches, on all cores. A batch's size doesn't depend on how many cores
// there are, so that a run is the same on every machine. Cores stand idle at the end of each
// batch, so there should be few.
const batch_step = 4
const max_batch_size = 128

const progress_reports = 10

type Gatherer { sieve: Sieve, chooser: Chooser, pool: Pool, polynomial_count: Int }

// Returns a divisor other than 1 and the number. The number has to be odd and have two different
// prime factors, since no congruence splits a prime or its powers.
pub fn find_divisor<E>(number: Natural, settings: Settings, tell: fn(Stage) fails E) -> Natural {
  chosen = parameters.for_bits(number.bit_width())
  base = FactorBase(number, chosen.base_size) catch LuckyDivisor(lucky) {
    tell(:lucky_divisor(lucky.prime))
    return Natural(u64(lucky.prime))
  }

  var wanted = squares.column_count(base.primes) + settings.surplus
  var gatherer = Gatherer {
    chooser: Chooser(base, chosen.tier.width, chosen.tier.member_bits, settings.seed),
    pool: Pool(base.largest_prime()),
    sieve: Sieve(base, chosen.tier),
    polynomial_count: 0,
  }

  tell(:factor_base(summary(gatherer.sieve)))

  // These are shared with the report, so that telling of them doesn't copy them.
  var relations = Frozen.of(List<Relation>())
  loop {
    gatherer.gather(wanted, tell)
    more = gatherer.pool.take_relations(gatherer.sieve.base, number)
    relations = Frozen.of(relations.into_owned() + more)
    tell(:relations(relations))
    primes = gatherer.sieve.base.primes[..]
    if try_dependencies(number, relations, primes, settings, tell) is some(divisor) {
      return divisor
    }

    wanted += settings.surplus
  }
}

fn summary(sieve: Sieve) -> BaseSummary {
  BaseSummary {
    multiplier: sieve.base.multiplier,
    prime_count: sieve.base.primes.size + 1,  // The base doesn't list 2.
    largest_prime: sieve.base.largest_prime(),
    large_limit: sieve.limits.large,
    takes_pairs: sieve.limits.least_pair < sieve.limits.pair,
    width: sieve.width,
  }
}

fn Gatherer.gather<E>(edit self, wanted: Int, tell: fn(Stage) fails E) {
  require @pool.relation_count() < wanted

  var reported = 0, batch_size = batch_step
  loop {
    before = @pool.relation_count()
    batch = List.filled_by(batch_size, _ => @chooser.next_members())
    for harvest in take parallel.map(batch, members => @sieve.harvest(members)) {
      @polynomial_count += harvest.family.size()
      @pool.add(harvest, wanted)
      if @pool.relation_count() == wanted { return tell(:sieving(@progress(wanted))) }
    }

    found = @pool.relation_count()
    reached = progress_reports * found / wanted
    if reached > reported { tell(:sieving(@progress(wanted))) }
    reported = reached
    batch_size = next_batch_size(batch_size, found - before, wanted - found)
  }
}

// Relations come faster as more partial ones wait, so this aims at half of what's lacking. The last
// batches are then small, and little of their work is wasted.
fn next_batch_size(last_size: Size, gained: Size, lacking: Size) -> Size {
  (last_size * lacking / (2 * gained + 1)).round_up(batch_step).clamp(batch_step, max_batch_size)
}

fn Gatherer.progress(self, wanted: Int) -> Progress {
  Progress {
    found: @pool.relation_count(),
    wanted,
    paired: @pool.paired_count,
    waiting: @pool.waiting_count(),
    polynomial_count: @polynomial_count,
  }
}

fn try_dependencies<E>(
  number: Natural,
  relations: [Relation],
  primes: [u32],
  settings: Settings,
  tell: fn(Stage) fails E,
) -> Natural? {
  matrix = Matrix.packed(squares.parity_matrix(relations, primes))
  tell(:matrix(matrix.summary()))
  solution = dependencies.solve(matrix, settings.table_width, settings.surplus, pruned => {
    tell(:pruned(pruned))
  })

  tell(:solved(solution))

  for at, rows in solution.dependencies {
    congruence = squares.congruence(number, relations, rows)
    splits = congruence.splits(number)
    tell(:attempt(stages.Attempt { position: at, rows, congruence, splits }))
    if splits { return congruence.divisor }
  }

  none
}
