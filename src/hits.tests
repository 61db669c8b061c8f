// The hits are compared with dividing each value by each prime.
import ./numbers { number }

const samples: List<Text> = ["4295229443", "340282366920938463463374607431768211457"]

// Returns the places of the primes that divide the value, apart from a's own.
fn dividing(base: FactorBase, family: Family, index: Size, position: Size) -> List<Int> {
  value = family.root_at(index, position).to_power(2).distance(base.scaled)
  others(base, family, List.filled_by(base.primes.size, at => at))
    .filter(at => small_primes.residue(value, base.primes[at]) == 0)
}

fn others(base: FactorBase, family: Family, places: [Int]) -> List<Int> {
  places.filter(at => not family.members.any(member => member.prime == base.primes[at]))
}

fn listed(hits: Hits, layout: Layout, position: Size) -> List<Int> {
  var places = List<List<Place>>()
  hits.list_primes(layout, [u16(position)], edit places)
  places[0].map(place => Int(place))
}

test "each small prime hits just where it divides" {
  base = FactorBase(number(each(samples)), 64)
  layout = Layout(base, 1024, 0)
  expect layout.large_blocks.is_empty()

  family = Family(base, [25, 27, 28, 31][..each(2, 4)], 1024)
  var hits = Hits(base, layout, family)
  family.each_polynomial((polynomial, step) => {
    hits.move(layout, step)
    for position in 0..1024 {
      expect others(base, family, listed(hits, layout, position))
        == dividing(base, family, polynomial.index, position)
    }
  })
}

// The largest of these primes are longer than 16 bits.
test "a large prime never hits where it doesn't divide, and seldom misses" {
  base = FactorBase(number(samples[1]), 4800)
  layout = Layout(base, max_width, 0)
  expect base.largest_prime() > 90_000

  family = Family(base, [125, 127, 128, 131, 140], max_width)
  var hits = Hits(base, layout, family), found_count = 0, true_count = 0
  family.each_polynomial((polynomial, step) => {
    hits.move(layout, step)
    for position in [0, 1, 2, 77, 10_000, 20_011, 30_000, max_width - 2, max_width - 1] {
      found = others(base, family, listed(hits, layout, position))
      expected = dividing(base, family, polynomial.index, position)
      expect found.all(at => expected.has(at))
      if 77 <= position <= 30_000 {
        found_count += found.count(at => at >= layout.small_base.size)
        true_count += expected.count(at => at >= layout.small_base.size)
      }
    }
  })

  expect true_count > 0 and found_count == true_count
}

test "a total is the sum of the logarithms of the primes that hit there" {
  base = FactorBase(number(each(samples)), 256)
  skipped_count = each(0, 32)
  layout = Layout(base, 1024, skipped_count)
  family = Family(base, [28, 31, 40], 1024)
  small_count = layout.small_base.size
  var hits = Hits(base, layout, family)
  family.each_polynomial((_, step) => {
    var totals: Totals = [0; 1 << 16]
    hits.move(layout, step)
    hits.add_logs(layout, edit totals)
    for position in 0..1024 {
      var sieved = 0, skipped = 0
      for at in listed(hits, layout, position) {
        // A block that's sieved has one logarithm, that of its middle prime.
        like = if at < skipped_count { at } else { at.round_down(block_size) + block_size / 2 }
        log = F64(base.primes[like]).log2().round().to_int_clamped(0, 255)
        count = if at < small_count {
          [hits.firsts[at], hits.seconds[at]].count(hit => hit == position % base.primes[at])
        } else {
          spots = hits.large[(at - small_count) / block_size]
          spots.count(each => each.low[at % block_size] == position)
        }

        if at < skipped_count { skipped += log } else { sieved += count * log }
      }

      expect totals[position] == sieved and hits.skipped_logs(layout, u16(position)) == skipped
    }
  })
}

// The first block's hits come round from dozens to thousands of times, and the last's near 2^16.
test "the small primes land at each of their hits in the widest interval, and nowhere else" {
  base = FactorBase(number(samples[1]), 2048)
  layout = Layout(base, max_width, 0)
  var hits = Hits(base, layout, Family(base, [125, 127, 128], max_width))
  for band in layout.small_bands {
    var expected = List<u16>()
    for at in band.start * block_size..band.end * block_size {
      for hit in [hits.firsts[at], hits.seconds[at]] {
        for position in Int(hit)..max_width by Int(base.primes[at]) { expected.push(u16(position)) }
      }
    }

    count = hits.land_small(layout, band)
    expect hits.small_landings[..count].sorted() == expected.sorted()
  }
}

// The narrower the interval, the fewer of a block's lanes hit it, and the longer they wait to be
// packed.
test "the large primes land only where they hit, and lose under a hundredth of those hits" {
  width = each(1024, 4096, 16_384)
  base = FactorBase(number(samples[1]), 4800)
  layout = Layout(base, width, 0)
  family = Family(base, [28, 31, 40, 45, 50], width)
  positions = List.filled_by(width, at => u16(at))
  var hits = Hits(base, layout, family), places = List<List<Place>>(), hit_count = 0, lost_count = 0
  family.each_polynomial((_, step) => {
    hits.move(layout, step)
    hits.list_primes(layout, positions, edit places)
    var waiting = places.map(found => found.count(place => place >= layout.small_base.size))
    hit_count += waiting.sum()
    for position in hits.landings[..hits.landing_ends[layout.large_bands.size]] {
      if position >= width { continue }
      expect waiting[position] > 0
      waiting[position] -= 1
    }

    lost_count += waiting.sum()
  })

  expect 100 * lost_count < hit_count
}

test "several positions have the primes that each has alone, even if their low bits are alike" {
  base = FactorBase(number(samples[1]), 512)
  layout = Layout(base, 1024, 0)
  family = Family(base, [28, 31, 40], 1024)
  positions = [u16(0), 1, 32, 33, 64] + List.filled_by(100, at => u16(70 + 9 * at))
  var hits = Hits(base, layout, family), places = List<List<Place>>()
  family.each_polynomial((_, step) => {
    hits.move(layout, step)
    hits.list_primes(layout, positions, edit places)
    for at, position in positions {
      expect places[at].map(place => Int(place)) == listed(hits, layout, position)
    }
  })
}
