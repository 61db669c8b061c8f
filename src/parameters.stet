// How large a sieve to use for a number of a given size.
import ./hits { Width }
import ./residues { block_size }

// Each row is for a number of `bits` bits. `width` is the length of the interval that each
// polynomial is sieved over. A large prime can be `large_factor` times the largest in the base, and
// a value can have two if their product is below 2^pair_bits. `member_bits` is about how long a's
// primes should be.
//
// The first `skipped_count` primes would cost the most to sieve and add the least, so they're
// skipped, and `slack_bits` lowers the threshold to make up for them. Once they've been counted
// too, `unseen_bits` allows for repeated factors, a's primes and rounding.
//
// The rows from 40 to 80 digits were tuned by timing, and the others follow their trend.
pub table Tier | bits: Int | base_size: Size | width: Width | large_factor: Int | pair_bits: Size
    | skipped_count: Size | slack_bits: Int | unseen_bits: Int | member_bits: F64 {
  digits_0   | 0   | 32     | 512    | 10  | 0  | 0   | 2  | 4 | 11.5
  digits_15  | 50  | 64     | 2048   | 20  | 0  | 0   | 2  | 4 | 11.5
  digits_25  | 83  | 128    | 8192   | 30  | 0  | 32  | 14 | 4 | 9.0
  digits_30  | 100 | 200    | 8192   | 40  | 0  | 32  | 15 | 4 | 9.0
  digits_40  | 133 | 416    | 8192   | 50  | 0  | 96  | 29 | 3 | 10.0
  digits_50  | 166 | 1500   | 16_384 | 50  | 0  | 160 | 38 | 4 | 11.0
  digits_60  | 199 | 6500   | 32_768 | 60  | 0  | 192 | 41 | 4 | 11.5
  digits_70  | 233 | 10_500 | 32_768 | 100 | 43 | 192 | 33 | 2 | 11.2
  digits_75  | 249 | 16_500 | 32_768 | 120 | 46 | 224 | 35 | 2 | 12.0
  digits_80  | 266 | 24_000 | 32_768 | 150 | 49 | 224 | 37 | 2 | 12.0
  digits_90  | 299 | 45_000 | 32_768 | 150 | 49 | 320 | 49 | 4 | 12.0
  digits_100 | 333 | 65_536 | 32_768 | 150 | 49 | 320 | 51 | 5 | 12.0
}

// The last row covers every number of this many digits.
pub const max_digits = 100

// A number takes the nearest tier, except that its base's size is interpolated between two.
pub data Parameters { base_size: Size, tier: Tier }

pub fn for_bits(bits: Size) -> Parameters {
  require bits > 0

  above = Tier.all.find_where(tier => tier.bits >= bits) else panic("the number is too large")
  (low, high) = (Tier.all[above - 1], Tier.all[above])
  growth = (high.base_size - low.base_size) * (bits - low.bits) / (high.bits - low.bits)
  nearest = if bits - low.bits < high.bits - bits { low } else { high }
  Parameters { base_size: (low.base_size + growth).round_up(block_size), tier: nearest }
}
