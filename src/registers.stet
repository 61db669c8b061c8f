// Loads a vector, in `simd` code.

// Returns the same lanes, so this is only for speed. A local array that's filled a lane at a time
// is how Stet spells a vector register (`stet doc SIMD`). A plain name or a `copy` leaves it to the
// compiler whether the lanes are loaded once or go through memory. It often chooses as well, but
// with AVX2 it doesn't in `tiles.transpose` or `Merged.core_strip`. So compare what `stet asm -v`
// shows before you remove a call.
pub inline fn in_register<T: Plain, n>(row: [T; n]) -> [T; n] {
  var loaded = [row[0]; n]
  for k in 0..n { loaded[k] = row[k] }
  loaded
}
