// How large a sieve to use for a number of a given size.

// `width` is the length of the interval that each polynomial is sieved over. A large prime can be
// `large_factor` times the largest in the base. The primes below `skip_limit` cost the most to
// sieve and add the least, so they're skipped, and `slack_bits` lowers the threshold to make up for
// them.
pub data Parameters {
  base_size: Size,
  width: Size,
  large_factor: Int,
  skip_limit: Int,
  slack_bits: Int,
}

// The size of a base is a multiple of this, so that vectors can go through it with none left over.
pub const base_step = 32

// The rows from 40 to 80 digits were tuned by timing, and the others follow their trend. The base's
// size is interpolated between rows.
table Tier | bits: Int | base_size: Size | width: Size | large_factor: Int | skip_limit: Int
    | slack_bits: Int {
  digits_0   | 0   | 32      | 512     | 10  | 5   | 2
  digits_15  | 50  | 64      | 2048    | 20  | 10  | 2
  digits_25  | 83  | 128     | 8192    | 30  | 20  | 4
  digits_30  | 100 | 200     | 16_384  | 40  | 30  | 5
  digits_40  | 133 | 550     | 32_768  | 50  | 50  | 7
  digits_50  | 166 | 1500    | 32_768  | 60  | 50  | 11
  digits_60  | 199 | 4500    | 65_536  | 80  | 100 | 14
  digits_70  | 233 | 12_000  | 131_072 | 100 | 150 | 18
  digits_80  | 266 | 30_000  | 262_144 | 120 | 250 | 21
  digits_90  | 299 | 60_000  | 524_288 | 150 | 250 | 22
  digits_100 | 333 | 100_000 | 524_288 | 150 | 250 | 23
}

// The last row covers every number of this many digits.
pub const max_digits = 100

pub fn for_bits(bits: Size) -> Parameters {
  require bits > 0

  above = Tier.all.find_where(tier => tier.bits >= bits) else panic("the number is too large")
  (low, high) = (Tier.all[above - 1], Tier.all[above])
  growth = (high.base_size - low.base_size) * (bits - low.bits) / (high.bits - low.bits)
  nearest = if bits - low.bits < high.bits - bits { low } else { high }
  Parameters {
    base_size: (low.base_size + growth).round_up(base_step),
    width: nearest.width,
    large_factor: nearest.large_factor,
    skip_limit: nearest.skip_limit,
    slack_bits: nearest.slack_bits,
  }
}
