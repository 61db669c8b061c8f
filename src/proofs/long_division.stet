// Why each step of long division is right.
part of natural

proof fn top_limb_has_room(top: u64) {
  require top > 0
  claim (top + 1) * (1 << top.leading_zeros()) <= 1 << 64
}

// The scaled divisor needs no more limbs, and the first window's quotient is one limb.
proof fn scaling_fits(dividend: Natural, divisor: Natural, scale: Int) {
  require 0 < divisor.limbs.size <= dividend.limbs.size, scale > 0
  require (divisor.limbs[divisor.limbs.size - 1] + 1) * scale <= 1 << 64
  claim divisor.value() * scale < place_value(divisor.limbs.size)
  claim dividend.value() * scale
    < divisor.value() * scale * place_value(dividend.limbs.size + 1 - divisor.limbs.size)

  last = divisor.limbs.size - 1
  above = dividend.limbs.size - last
  places_add(last, above)
  products_rise(divisor.value() + 1, (divisor.limbs[last] + 1) * place_value(last), scale)
}

proof fn products_rise(a: Int, b: Int, factor: Int) {
  require a <= b, factor >= 0
  claim a * factor <= b * factor
}

proof fn top_limbs_bound(window: [u64], divisor: [u64], bound: Int) {
  require window.size == divisor.size, window.size >= 2, bound >= 0
  require window[window.size - 1] * (1 << 64) + window[window.size - 2]
    < bound * divisor[window.size - 2]
  claim limbs_value(window) < bound * limbs_value(divisor)

  at = window.size - 2
  head = window[at + 1] * (1 << 64) + window[at]
  prove limbs_value(window) < (head + 1) * place_value(at)

  // The divisor is at least what this one limb of it is worth.
  prove divisor[at] * place_value(at) <= limbs_value(divisor[..at + 1]) <= limbs_value(divisor)
  products_rise(head + 1, bound * divisor[at], place_value(at))
}

proof fn window_is_small(rest: [u64], at: Int, size: Int, divisor: Int) {
  require 0 <= at, 0 <= size, at + size < rest.size
  require limbs_value(rest[..at + size + 1]) < divisor * place_value(at + 1)
  claim limbs_value(rest[at..at + size + 1]) < divisor * (1 << 64)

  splitting(rest[..at + size + 1], at)
}

// Dividing one window moves a limb from the remainder to the quotient.
proof fn window_divided(was: [u64], now: [u64], at: Int, size: Int, dividend: Int, divisor: Int) {
  require 0 <= at, 0 <= size, at + size < was.size, now.size == was.size
  require is_division(was, at + size + 1, dividend, divisor * place_value(at + 1))
  require now[..at] == was[..at], now[at + size + 1..] == was[at + size + 1..]
  require is_division(now[at..at + size + 1], size, limbs_value(was[at..at + size + 1]), divisor)
  claim is_division(now, at + size, dividend, divisor * place_value(at))

  end = at + size
  window = now[at..end + 1]
  splitting(was[..end + 1], at)
  splitting(now[..end], at)
  one_limb_lower(now, end)
  prove limbs_value(window[size..]) == now[end]
  products_rise(limbs_value(window[..size]) + 1, divisor, place_value(at))
}

proof fn unscaling(limbs: [u64], size: Int, dividend: Int, divisor: Int, scale: Int) {
  require scale > 0, is_division(limbs, size, dividend * scale, divisor * scale)
  claim limbs_value(limbs[size..]) * divisor + limbs_value(limbs[..size]) / scale == dividend
  claim limbs_value(limbs[..size]) / scale < divisor
}
