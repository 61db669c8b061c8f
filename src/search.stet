// Looks for a piece's medium factors with elliptic curves, one depth after another.
import parallel
import random
import ./curves { Curves, Plan, Sigma, step_count }
import ./depths { Depth, SearchDigits }
import ./montgomery { LongModulus, lane_count }
import ./natural { Natural, divides }
import ./stages { CurveDivisor, Effort, Stage }

// Curves are run in batches, on all cores. A batch's size doesn't depend on how many cores there
// are, so that a run is the same on every machine. It's about a tenth of a depth, but no less than
// this.
const batch_step = 4 * lane_count

// Where a search has got to. Every depth below `depth` is finished. `leads` has all that the last
// batch found, so that the parts of a piece don't have to run those curves again.
pub type Position {
  depth: Int = depths.min_depth,
  curves_done: Size = 0,
  leads: List<CurveDivisor> = [],
}

pub fn Position.start() -> Position { Position {} }

// Searches an odd piece until it splits, or has been searched to `limit` digits. The position can
// then be used for any divisor of the piece.
pub fn Position.find_divisor<E>(
  edit self,
  piece: Natural,
  limit: SearchDigits,
  seed: Int,
  tell: fn(Stage) fails E,
) -> Natural? {
  claim if succeeds and result is some(divisor) {
    1 < divisor.value() < piece.value() and divides(divisor.value(), piece.value())
  }

  // It only gives up once every depth up to the limit is finished.
  claim if succeeds and result is none { @depth > limit }

  loop {
    if first_split(piece, @leads) is some(lead) {
      tell(:curve_divisor(lead))
      return lead.divisor
    }

    if @depth > limit { return none }
    (curve_count, b1) = depths.effort(@depth)
    plan = Plan(b1)
    effort = Effort { digits: @depth, curve_count, b1, b2: plan.b2() }
    if @curves_done == curve_count {
      tell(:searched(effort))
      (@depth, @curves_done) = (@depth + 1, 0)
    } else {
      end = min(@curves_done + (curve_count / 10).round_up(batch_step), curve_count)
      @leads = run_batch(piece, plan, effort, @curves_done, end, seed, tell)
      @curves_done = end
    }
  }
}

// A curve that finds all of a piece's primes at once doesn't split it. The depths begin so low that
// other curves tell those primes apart first.
fn first_split(piece: Natural, leads: [CurveDivisor]) -> CurveDivisor? {
  claim if result is some(lead) {
    1 < lead.divisor.value() < piece.value() and divides(lead.divisor.value(), piece.value())
  }

  for lead in leads {
    divisor = piece.gcd(lead.divisor)
    if not divisor.is_one() and divisor.is_below(piece) { return CurveDivisor { ..lead, divisor } }
  }

  none
}

// Runs a depth's curves from `start` up to `end`, and returns what they found, with stage 1's
// first.
fn run_batch<E>(
  piece: Natural,
  plan: Plan,
  effort: Effort,
  start: Size,
  end: Size,
  seed: Int,
  tell: fn(Stage) fails E,
) -> List<CurveDivisor> {
  modulus = LongModulus(piece)
  sigmas = List.filled_by(end - start, at => sigma_for(seed, effort.digits, start + at))
  var groups = sigmas.chunks(lane_count).map(lanes => Curves(modulus, lanes))
  is_long = depths.is_long(effort.digits, piece.decimal().size)
  for step in 0..step_count {
    groups.parallel_each((_, edit group) => group.take_step(modulus, plan, step))
    tenths = tenths_done(start, end, step + 1, effort.curve_count)
    if is_long and tenths_done(start, end, step, effort.curve_count) < tenths < 10 {
      tell(:searching(effort, tenths))
    }
  }

  var leads = List<CurveDivisor>()
  for stage in 1..=2 {
    divisors = parallel.map(groups, group => group.divisors(modulus, stage))
    for at, sigma in sigmas {
      divisor = divisors[at / lane_count][at % lane_count]
      if not divisor.is_one() { leads.push(CurveDivisor { divisor, sigma, stage, effort }) }
    }
  }

  leads
}

// Returns how much of a depth is done, once a batch has taken this many steps.
fn tenths_done(start: Size, end: Size, steps: Size, curve_count: Size) -> Int {
  10 * (start * step_count + (end - start) * steps) / (curve_count * step_count)
}

fn sigma_for(seed: Int, depth: Depth, curve: Size) -> Sigma {
  var generator = random.stream(seed, (depth << 32) + curve)
  generator.between(6, (1 << 32) - 1)
}
