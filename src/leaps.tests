test "a leap lands where stepping does" (seed: Int, steps: u8, doublings: u8) {
  var rng = random.new(seed)
  var leaped = Leap(steps, doublings % 5).after(rng)
  for _ in 0..Int(steps) << (doublings % 5) { _ = rng.next() }
  for _ in 0..4 { expect leaped.next() == rng.next() }
}
