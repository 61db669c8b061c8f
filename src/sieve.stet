// Sieves a family of polynomials for values that are products of small primes.
//
// Each prime adds its logarithm at the positions whose values it divides. The positions whose
// totals come near the logarithm of a value are tested for the primes that were skipped, and only
// the few that are then near enough are factored.
import masks
import ./bit_matrix { each_bit }
import ./factor_base { FactorBase, Place }
import ./finds { Harvest, Harvester, Limits }
import ./hits { Hits, Layout, Totals, Width, max_width }
import ./natural { Natural }
import ./parameters { Tier }
import ./polynomials { Family }
import ./residues { block_size }

// Totals are set and searched in stretches of this many, so a width has to be a multiple of it.
const stretch = 64

// What's left of a value is nearly always a prime, until it's this many times the square of the
// base's largest.
const least_pair_factor = 2

// A value near where its polynomial crosses zero gets no more of a head start than this.
const max_head_start = 8

pub type Sieve {
  pub readonly base: FactorBase,
  pub readonly width: Width,
  pub readonly limits: Limits,
  slack_bits: Int,
  unseen_bits: Int,
  layout: Layout,
}

// What a family's totals are measured against. A stretch's totals start from the number of bits by
// which its values are shorter than the longest. They're worth a look once they reach `sieved`, and
// worth factoring if the skipped primes take them to `whole`.
type Thresholds { head_starts: List<u8>, sieved: u8, whole: u8 }

pub fn Sieve.new(take base: FactorBase, tier: Tier) -> Sieve {
  require base.primes.size % block_size == 0, tier.width % stretch == 0

  // What's left of a value is a prime if it's below the square of any that it could still have.
  // Those are the primes beyond the base, and the large ones, whose hits can be missed.
  require tier.large_factor * base.largest_prime()
    <= Int(base.primes[hits.count_small(base, tier.width) - 1]).pow(2)

  large = base.largest_prime() * tier.large_factor
  Sieve {
    width: tier.width,
    limits: Limits {
      large,
      least_pair: least_pair_factor * base.largest_prime().pow(2),
      pair: 1 << tier.pair_bits,
    },
    slack_bits: tier.slack_bits,
    unseen_bits: tier.unseen_bits,
    layout: Layout(base, tier.width, tier.skipped_count),
    base,
  }
}

// Sieves every polynomial whose a is the product of the primes at these places in the base.
pub fn Sieve.harvest(self, places: [Int]) -> Harvest {
  family = Family(@base, places, @width)
  thresholds = @thresholds(family.a)
  var current = Hits(@base, @layout, family), totals: Totals = [0; 1 << 16]
  var positions = List<u16>()
  var hit_places = List<List<Place>>()
  var harvester = Harvester(family, @limits)
  family.each_polynomial((polynomial, step) => {
    current.move(@layout, step)
    start_totals(edit totals, thresholds.head_starts)
    current.add_logs(@layout, edit totals)
    @find_promising(totals, current, thresholds, edit positions)
    current.list_primes(@layout, positions, edit hit_places)
    for at, position in positions {
      harvester.try_position(@base, polynomial, position, edit hit_places[at])
    }
  })

  harvester.finish()
}

// A value is largest at the ends of the interval or in its middle, and 8a is known to divide it.
fn Sieve.thresholds(self, a: Natural) -> Thresholds {
  (a_bits, scaled_bits) = (a.log2(), @base.scaled.log2())

  // This is a value's size as a share of the one in the middle.
  slope = (a_bits + 1.0 - scaled_bits / 2.0).exp2()
  peak = max(share(slope, @width / 2), 1.0)
  needed =
    rounded(scaled_bits + peak.log2() - a_bits - 3.0 - F64(max(@limits.large, @limits.pair)).log2())

  // A small number's values can be so small that every position is worth trying.
  Thresholds {
    head_starts: List.filled_by(@width / stretch, at => {
      shortfall = peak / share(slope, at * stretch + (stretch - @width) / 2)
      u8((shortfall * shortfall).to_int_clamped(1, 1 << (2 * max_head_start)).bit_width() / 2)
    }),
    sieved: u8(max(needed - @slack_bits, 0)),
    whole: u8(max(needed - @unseen_bits, 0)),
  }
}

// Returns the size of the value at this distance from the middle, as a share of the one there.
fn share(slope: F64, distance: Int) -> F64 { ((slope * F64(distance)).powi(2) - 1.0).abs() }

fn rounded(bits: F64) -> Int { bits.round().to_int() else panic("a logarithm isn't finite") }

simd fn start_totals(edit totals: Totals, head_starts: [u8]) {
  require head_starts.size <= max_width / stretch

  for at, head_start in head_starts {
    // `row` is a vector register, which is filled and then stored whole. With AVX2, writing the
    // byte straight to the totals takes more instructions.
    var row = [u8(0); stretch]
    for k in 0..stretch { row[k] = head_start }
    for k in 0..stretch { totals[at * stretch + k] = row[k] }
  }
}

// Replaces `positions` with those that pass both thresholds.
simd fn Sieve.find_promising(
  self,
  totals: Totals,
  current: Hits,
  thresholds: Thresholds,
  edit positions: List<u16>,
) {
  var reaching = [u64(0); max_width / stretch]
  for at in 0..@width / stretch {
    reaching[at] = masks.bitmask_x64(k => totals[at * stretch + k] >= thresholds.sieved)
  }

  positions.clear()
  for first in 0..@width / stretch by 64 {
    each_bit(masks.bitmask_x64(k => reaching[first + k] != 0), at => {
      each_bit(reaching[first + at], k => positions.push(u16((first + at) * stretch + k)))
    })
  }

  var kept: Size = 0
  for at in 0..positions.size {
    position = positions[at]
    positions[kept] = position
    kept += Int(current.skipped_logs(@layout, position) +% totals[position] >= thresholds.whole)
  }

  positions.truncate(kept)
}
