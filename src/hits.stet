// Where in the interval each prime divides the values of the polynomial that's being sieved.
//
// All of it is kept in 16 bits, so that one vector has a whole block of primes. A small prime is
// shorter than the interval, and its two hits repeat along it. A large prime's hits land in it
// once at most, and usually not at all.
import masks
import ./bit_matrix { each_bit }
import ./factor_base { FactorBase, Place }
import ./large_hits { LargeBlock, Spots }
import ./packing { block_of, lanes, low_bits, pack }
import ./polynomials { Family, Step }
import ./residues { Moduli, block_size }
import ./small_primes { wrapping_inverse }

// A position plus a small prime has to fit in 16 bits.
pub const max_width = 1 << 15

// There are 3,511 odd primes below that.
const max_small_blocks = 112

pub type Width = Int where 0 < it <= max_width

// There's a total for every u16, so that a hit needn't be tested for being in the interval.
pub type Totals = [u8; 1 << 16]

// What's the same for every polynomial. `small_base` has the base's small primes. The first are
// skipped by the sieve, and there's one of `skipped_logs` for each. Small prime i divides a u16
// just when that number times `inverses[i]` wraps around to at most `quotient_limits[i]`.
pub type Layout {
  width: Width,
  small_base: List<u16>,
  inverses: List<u16>,
  quotient_limits: List<u16>,
  skipped_logs: List<u16>,
  small_rounds: List<Rounds>,
  small_bands: List<Band>,
  large_blocks: List<LargeBlock>,
  large_bands: List<Band>,
}

// A run of blocks whose primes have about the same logarithm.
data Band { start: Size, end: Size, log: u8 }

// Each hit in a block of small primes lands in the interval from `sure` to `most` times.
data Rounds { sure: Size, most: Size }

// Changing the sign of the family's term j moves both hits of each prime by `moves[j]`. `landings`
// has the positions that the large primes hit, and `landing_ends` cuts it up by their bands.
// `small_landings` has room for those of any one band of small primes.
pub type Hits {
  firsts: List<u16>,
  seconds: List<u16>,
  large: List<[Spots; 2]>,
  moves: List<Moves>,
  landings: List<u16>,
  landing_ends: List<Size>,
  small_landings: List<u16>,
}

type Moves { small: List<u16>, large: List<Spots> }

// The block in which the primes pass the width counts as large, so its first few lose some hits.
pub fn count_small(base: FactorBase, width: Width) -> Size {
  base.primes.partition_point(prime => prime < width).round_down(block_size)
}

pub fn Layout.new(base: FactorBase, width: Width, skipped_count: Size) -> Layout {
  require skipped_count % block_size == 0

  small_count = count_small(base, width)
  small_base = base.primes[..small_count].map(prime => u16(prime))
  large_blocks = base.primes[small_count..].chunks(block_size).list()
  Layout {
    inverses: small_base.map(prime => u16.wrap(wrapping_inverse(prime))),
    quotient_limits: small_base.map(prime => u16.max_value() / prime),
    skipped_logs: base.primes[..skipped_count].map(prime => u16(rounded_log(prime))),
    small_rounds: small_base.chunks(block_size).map(primes => Rounds {
      sure: width / primes[block_size - 1],
      most: width.ceil_div(primes[0]),
    }),
    small_bands: bands(base.primes[..small_count], skipped_count / block_size),
    large_blocks: large_blocks.map(primes => LargeBlock(primes, width)),
    large_bands: bands(base.primes[small_count..], 0),
    width,
    small_base,
  }
}

// Cuts the blocks from `start` on into bands. A block's logarithm is that of its middle prime.
fn bands(primes: [u32], start: Size) -> List<Band> {
  var found = List<Band>()
  for at in start..primes.size / block_size {
    log = rounded_log(primes[at * block_size + block_size / 2])
    if edit found.last() is some(band) and band.log == log {
      band.end += 1
    } else {
      found.push(Band { start: at, end: at + 1, log })
    }
  }

  found
}

// Half the bits of the square, rounded down, are the nearest whole number to the logarithm.
fn rounded_log(prime: u32) -> u8 { u8((Int(prime) * prime).bit_width() / 2) }

// Returns the hits for the family's first offset, which have to be moved before they're used. Those
// of a's own primes mean nothing.
pub simd fn Hits.new(base: FactorBase, layout: Layout, family: Family) -> Hits {
  var hits = Hits.reserved(layout, family.members.size - 1)
  var moves = List.filled(family.members.size, [0.0; block_size])
  for start in 0..base.primes.size by block_size {
    moduli = Moduli(base.primes[start..start + block_size])
    roots = residues.of(base.square_roots[start..start + block_size])
    (first, second) = family.place(moduli, roots, edit moves)
    if start < layout.small_base.size {
      hits.firsts.extend(low_bits(first))
      hits.seconds.extend(low_bits(second))
      for j, edit each in hits.moves { each.small.extend(low_bits(moves[j])) }
    } else {
      hits.large.push([Spots(first, moduli), Spots(second, moduli)])
      for j, edit each in hits.moves { each.large.push(Spots(moves[j], moduli)) }
    }
  }

  hits
}

fn Hits.reserved(layout: Layout, move_count: Size) -> Hits {
  (small, large) = (layout.small_base.size, layout.large_blocks.size)
  round_counts = layout.small_bands.map(band => {
    layout.small_rounds[band.start..band.end].sum(rounds => rounds.most)
  })

  Hits {
    firsts: with_room<u16>(small),
    seconds: with_room<u16>(small),
    large: with_room<[Spots; 2]>(large),
    moves: List.filled_by(move_count, _ => Moves {
      small: with_room<u16>(small),
      large: with_room<Spots>(large),
    }),
    landings: List.filled(large_hits.landing_room(large), 0),
    landing_ends: List.filled(layout.large_bands.size + 1, 0),
    small_landings: List.filled(2 * block_size * (round_counts.max() else 0), 0),
  }
}

fn with_room<T>(size: Size) -> List<T> {
  var items = List<T>()
  items.reserve_exact(size)
  items
}

// Steps to the family's next polynomial.
pub fn Hits.move(edit self, layout: Layout, step: Step) {
  moves = @moves[step.term]
  move_small(edit @firsts, edit @seconds, moves.small, layout.small_base, step.is_up)

  var count: Size = 0
  for at, band in layout.large_bands {
    edit large = @large[band.start..band.end]
    (moved, blocks) = (moves.large[band.start..band.end], layout.large_blocks[band.start..band.end])
    count += large_hits.move(edit large, moved, blocks, step.is_up, edit @landings[count..])
    @landing_ends[at + 1] = count
  }
}

// Adds each prime's logarithm to the totals at its hits, apart from the primes that are skipped.
// A total stays below 256, as a value has fewer bits than that.
pub fn Hits.add_logs(edit self, layout: Layout, edit totals: Totals) {
  for band in layout.small_bands {
    count = @land_small(layout, band)
    add_once(edit totals, @small_landings[..count], band.log)
  }

  for at, band in layout.large_bands {
    add_once(edit totals, @landings[@landing_ends[at]..@landing_ends[at + 1]], band.log)
  }
}

// Lists the positions that a band hits in `small_landings`, and returns how many there are.
simd fn Hits.land_small(edit self, layout: Layout, band: Band) -> Size {
  width = u16(layout.width)
  edit out = @small_landings[..]
  var count: Size = 0
  for at in band.start..band.end {
    Rounds { sure, most } = layout.small_rounds[at]
    prime = block_of(layout.small_base, at)
    var first = block_of(@firsts, at), second = block_of(@seconds, at)
    for _ in 0..sure {
      edit window = out[count..count + 2 * block_size]
      for k in 0..block_size { window[k] = first[k] }
      for k in 0..block_size { window[block_size + k] = second[k] }
      count += 2 * block_size
      (first, second) = (lanes(k => first[k] +% prime[k]), lanes(k => second[k] +% prime[k]))
    }

    for _ in sure..most {
      count += pack(first, k => first[k] < width, edit out[count..count + block_size])
      count += pack(second, k => second[k] < width, edit out[count..count + block_size])

      // A hit that has left the interval is held near its end, so that it can't wrap around.
      first = lanes(k => min(first[k], width) +% prime[k])
      second = lanes(k => min(second[k], width) +% prime[k])
    }
  }

  count
}

// Most of the time goes here. It has no vectors, and is `simd` so that it isn't inlined.
simd fn add_once(edit totals: Totals, positions: [u16], log: u8) {
  for position in positions { totals[position] = totals[position] +% log }
}

// Of the two candidates for each hit, the wrong one is too large or has wrapped around, so the
// smaller is right.
simd fn move_small(
  edit firsts: [u16],
  edit seconds: [u16],
  moves: [u16],
  primes: [u16],
  is_up: Bool,
) {
  require firsts.size == primes.size, seconds.size == primes.size, moves.size == primes.size

  for start in 0..primes.size - block_size + 1 by block_size {
    prime = lanes(k => primes[start + k])
    move = lanes(k => if is_up { moves[start + k] } else { prime[k] -% moves[start + k] })
    first = lanes(k => firsts[start + k] +% move[k])
    second = lanes(k => seconds[start + k] +% move[k])
    for k in 0..block_size { firsts[start + k] = min(first[k], first[k] -% prime[k]) }
    for k in 0..block_size { seconds[start + k] = min(second[k], second[k] -% prime[k]) }
  }
}

// `ahead` is the position plus the prime, so that it's past both hits.
inline fn is_hit(ahead: u16, first: u16, second: u16, inverse: u16, limit: u16) -> Bool {
  min((ahead -% first) *% inverse, (ahead -% second) *% inverse) <= limit
}

// Returns the sum of the logarithms of the skipped primes that hit the position.
pub inline fn Hits.skipped_logs(self, layout: Layout, position: u16) -> u16 {
  // With every list cut to one size, the loop needs no test on its indexes.
  size = layout.skipped_logs.size
  (primes, inverses, limits) =
    (layout.small_base[..size], layout.inverses[..size], layout.quotient_limits[..size])
  (firsts, seconds, logs) = (@firsts[..size], @seconds[..size], layout.skipped_logs[..size])
  var sums = [u16(0); block_size]
  for start in 0..size - block_size + 1 by block_size {
    for k in 0..block_size {
      at = start + k
      hit = is_hit(position +% primes[at], firsts[at], seconds[at], inverses[at], limits[at])
      sums[k] = if hit { sums[k] +% logs[at] } else { sums[k] }
    }
  }

  var sum: u16 = 0
  for k in 0..block_size { sum = sum +% sums[k] }
  sum
}

// Sets `found[i]` to the places in the base of the primes that hit `positions[i]`, in order.
pub fn Hits.list_primes(self, layout: Layout, positions: [u16], edit found: List<List<Place>>) {
  found.grow_to(positions.size, [])
  for at, position in positions { @list_small(layout, position, edit found[at]) }
  large_hits.list_primes(@large, layout.large_blocks, layout.small_base.size, positions, edit found)
}

simd fn Hits.list_small(self, layout: Layout, position: u16, edit found: List<Place>) {
  // As in `skipped_logs`, these are cut to one size so that the loop needs no tests.
  size = layout.small_base.size
  (primes, inverses, limits) =
    (layout.small_base[..size], layout.inverses[..size], layout.quotient_limits[..size])
  (firsts, seconds) = (@firsts[..size], @seconds[..size])

  // Testing a block at a time would take a branch that can't be predicted for each.
  var block_masks = [u32(0); max_small_blocks]
  for start in 0..size - block_size + 1 by block_size {
    block_masks[start / block_size] = masks.bitmask_x32(k => {
      at = start + k
      is_hit(position +% primes[at], firsts[at], seconds[at], inverses[at], limits[at])
    })
  }

  found.clear()
  for first in 0..size / block_size by 16 {
    each_bit(masks.bitmask_x16(k => block_masks[first + k] != 0), at => {
      each_bit(block_masks[first + at], k => found.push(Place((first + at) * block_size + k)))
    })
  }
}
