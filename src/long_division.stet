// Division by a number of any length, a limb of the quotient at a time.
part of natural

// Returns the remainder in as many limbs as the divisor has, followed by the quotient. This is
// Knuth's algorithm D.
fn Natural.long_division(self, divisor: Natural) -> List<u64> {
  require 0 < divisor.limbs.size <= @limbs.size
  claim result.size > divisor.limbs.size
  claim is_division(result, divisor.limbs.size, @value(), divisor.value())

  // With the divisor's top bit set, its top limb gives a guess that's at most 2 too large.
  size = divisor.limbs.size
  shift = divisor.limbs[size - 1].leading_zeros()
  scale = u64(1) << shift
  scaled = scaled_limbs(divisor.limbs, scale)
  var rest = scaled_limbs(@limbs, scale)
  proof top_limb_has_room(divisor.limbs[size - 1])
  proof scaling_fits(self, divisor, scale)
  for at in reverse 0..rest.size - size {
    // Each pass turns the remainder's top limb into the quotient's lowest.
    invariant is_division(rest, at + size, @value() * scale, limbs_value(scaled) * place_value(at))

    spec before = rest
    proof window_is_small(rest, at, size, limbs_value(scaled))
    divide_window(edit rest[at..at + size + 1], scaled)
    proof window_divided(before, rest, at, size, @value() * scale, limbs_value(scaled))
  }

  spec divided = rest
  shift_down(edit rest[..size], shift)
  proof unscaling(divided, size, @value(), divisor.value(), scale)
  rest
}

// The limbs below `size` are the remainder of this division, and the others are its quotient.
spec fn is_division(limbs: [u64], size: Int, dividend: Int, divisor: Int) -> Bool {
  0 <= size <= limbs.size
    and limbs_value(limbs[size..]) * divisor + limbs_value(limbs[..size]) == dividend
    and limbs_value(limbs[..size]) < divisor
}

// Divides where the quotient is one limb, which takes the window's last place.
inline fn divide_window(edit window: [u64], divisor: [u64]) {
  require window.size == divisor.size, window.size >= 2
  proved require limbs_value(divisor) < place_value(window.size - 1)
  proved require limbs_value(window) < limbs_value(divisor) * (1 << 64)
  claim is_division(window, window.size - 1, limbs_value(old window), limbs_value(divisor))

  size = window.size - 1
  var guess = guess_quotient(window, divisor)
  var borrow = subtract_multiple(edit window, divisor, guess)
  while borrow > 0 {
    invariant limbs_value(window) - borrow * place_value(window.size)
      == limbs_value(old window) - guess * limbs_value(divisor)
    invariant limbs_value(old window) < (guess + 1) * limbs_value(divisor)

    guess -= 1
    borrow -= add_limbs(edit window, divisor)
  }

  prove window[size] == 0
  window[size] = guess
}

inline fn guess_quotient(window: [u64], divisor: [u64]) -> u64 {
  require window.size == divisor.size, window.size >= 2
  proved require limbs_value(window) < limbs_value(divisor) * (1 << 64)

  // The guess is never too small.
  claim limbs_value(window) < (result + 1) * limbs_value(divisor)

  size = window.size - 1
  top = divisor[size - 1]
  if window[size] >= top { return u64.max_value() }
  guess = window[size].div_wide(window[size - 1], top).0
  proof top_limbs_bound(window, divisor, guess + 1)
  guess
}

inline fn shift_down(edit limbs: [u64], shift: Int) {
  require 0 <= shift < limb_bits
  claim limbs_value(limbs) == limbs_value(old limbs) / (1 << shift)

  var above: u64 = 0
  for at in reverse 0..limbs.size {
    invariant limbs_value(limbs[at..]) * (1 << shift) + above % (1 << shift)
      == limbs_value((old limbs)[at..])

    (limbs[at], above) = (shifted_limb(above, limbs[at], shift), limbs[at])
    proof one_limb_lower(limbs, at)
    proof one_limb_lower(old limbs, at)
  }
}

inline fn shifted_limb(above: u64, limb: u64, shift: Int) -> u64 {
  require 0 <= shift < limb_bits
  claim result * (1 << shift) + limb % (1 << shift) == above % (1 << shift) * (1 << 64) + limb

  if shift == 0 { limb } else { (limb >> shift) | (above <<% (limb_bits - shift)) }
}
