// Where the large primes hit. They're longer than the interval, so most of their hits miss it.
import masks
import ./bit_matrix { each_bit }
import ./factor_base { Place }
import ./packing { Lanes, lanes, low_bits, pack }
import ./registers { in_register }
import ./residues { Lane, Moduli, Residues, block_size }

// How many hits a lane's stack holds, and what's in its empty places. No position is that large.
const stack_depth = 4
const vacant = u16.max_value()

// Each prime's low 16 bits, and the interval's width in 65,536ths of that prime.
pub type LargeBlock { low: Lanes, reach: Lanes }

// Residues modulo large primes, as their low bits and as 65,536ths of the prime. Adding fractions
// carries when the sum passes the prime, and that says when to take the prime from the low bits.
//
// The fractions are rounded down, so a carry can come a little late. That loses about one hit in a
// thousand, at the very start of the interval, but never makes a false one: the low bits are always
// those of a true hit, which is short of 65,536 whenever its fraction is within the reach.
pub type Spots { fraction: Lanes, pub readonly low: Lanes }

// A stack of hits for each lane, whose top is the first row.
type Stacks = [Lanes; stack_depth]

pub fn LargeBlock.new(primes: [u32], width: Size) -> LargeBlock {
  LargeBlock {
    low: lanes(k => u16.wrap(primes[k])),
    reach: lanes(k => u16(min((width << 16).ceil_div(primes[k]), u16.max_value()))),
  }
}

pub inline fn Spots.new(values: Residues, moduli: Moduli) -> Spots {
  fractions = residues.by_lane(k => values[k] * 65_536.0 * moduli.reciprocals[k])
  Spots { fraction: low_bits(fractions), low: low_bits(values) }
}

// Returns how long the list of landings has to be for this many blocks.
pub fn landing_room(block_count: Size) -> Size { (2 * block_count + 1) * block_size }

// Also writes the positions where the moved hits land, and returns how many there are. A few may be
// just past the interval.
pub simd fn move(
  edit large: [[Spots; 2]],
  moves: [Spots],
  blocks: [LargeBlock],
  is_up: Bool,
  edit landings: [u16],
) -> Size {
  // In this many blocks, a lane has at most two thirds of a hit on average.
  run = (1 << 16) / (3 * Int(blocks[blocks.size / 2].reach[0]))
  match (run, is_up) {
    (0, true) => move_dense(edit large, moves, blocks, edit landings, Spots.plus)
    (0, false) => move_dense(edit large, moves, blocks, edit landings, Spots.minus)
    (_, true) => move_sparse(edit large, moves, blocks, run, edit landings, Spots.plus)
    (_, false) => move_sparse(edit large, moves, blocks, run, edit landings, Spots.minus)
  }
}

inline fn move_dense(
  edit large: [[Spots; 2]],
  moves: [Spots],
  blocks: [LargeBlock],
  edit landings: [u16],
  moved: fn(Spots, Spots, Lanes) -> Spots,
) -> Size {
  require large.size == blocks.size, moves.size == blocks.size

  var count: Size = 0
  for at in 0..blocks.size {
    for side in 0..2 {
      spots = moved(large[at][side], moves[at], blocks[at].low)
      large[at][side] = spots
      edit out = landings[count..count + block_size]
      count += pack(spots.low, k => spots.fraction[k] < blocks[at].reach[k], edit out)
    }
  }

  count
}

// Packing costs the same however few lanes hit. So here the hits wait in stacks, and one from each
// is packed for every `run` of blocks. A stack seldom overflows, and that only loses a hit.
inline fn move_sparse(
  edit large: [[Spots; 2]],
  moves: [Spots],
  blocks: [LargeBlock],
  run: Size,
  edit landings: [u16],
  moved: fn(Spots, Spots, Lanes) -> Spots,
) -> Size {
  require large.size == blocks.size, moves.size == blocks.size

  var count: Size = 0, stacks: Stacks = [[vacant; block_size]; stack_depth], due = run
  for at in 0..blocks.size {
    for side in 0..2 {
      spots = moved(large[at][side], moves[at], blocks[at].low)
      large[at][side] = spots
      reach = in_register(blocks[at].reach)
      push(edit stacks, spots.low, k => spots.fraction[k] < reach[k])
    }

    if at == due {
      count += pop(edit stacks, edit landings[count..count + block_size])
      due += run
    }
  }

  for _ in 0..stack_depth {
    count += pop(edit stacks, edit landings[count..count + block_size])
  }

  count
}

inline fn push(edit stacks: Stacks, row: Lanes, is_picked: fn(Lane) -> Bool) {
  for at in reverse 1..stack_depth {
    stacks[at] = lanes(k => if is_picked(k) { stacks[at - 1][k] } else { stacks[at][k] })
  }

  stacks[0] = lanes(k => if is_picked(k) { row[k] } else { stacks[0][k] })
}

// Packs the top hit of each stack that has one, and returns how many there were.
inline fn pop(edit stacks: Stacks, edit out: [u16]) -> Size {
  top = in_register(stacks[0])
  for at in 1..stack_depth { stacks[at - 1] = in_register(stacks[at]) }
  stacks[stack_depth - 1] = lanes(_ => vacant)
  pack(top, k => top[k] != vacant, edit out)
}

inline fn Spots.plus(self, step: Spots, prime: Lanes) -> Spots {
  fraction = lanes(k => @fraction[k] +% step.fraction[k])
  sum = lanes(k => @low[k] +% step.low[k])
  low = lanes(k => if fraction[k] < step.fraction[k] { sum[k] -% prime[k] } else { sum[k] })
  Spots { fraction, low }
}

inline fn Spots.minus(self, step: Spots, prime: Lanes) -> Spots {
  rest = lanes(k => @low[k] -% step.low[k])
  low = lanes(k => if @fraction[k] < step.fraction[k] { rest[k] +% prime[k] } else { rest[k] })
  Spots { fraction: lanes(k => @fraction[k] -% step.fraction[k]), low }
}

// Adds to `found[i]` the places in the base of the primes that hit `positions[i]`, in order. The
// first block begins at `first_place`.
pub fn list_primes(
  large: [[Spots; 2]],
  blocks: [LargeBlock],
  first_place: Size,
  positions: [u16],
  edit found: [List<Place>],
) {
  if large.is_empty() { return }

  // One pass looks for every position that has a slot of its own.
  var start: Size = 0
  while start < positions.size {
    var slots = empty_slots(), end = start
    while end < positions.size and is_free(slots, slot_of(positions[end])) {
      slots[slot_of(positions[end])] = positions[end]
      end += 1
    }

    list_slots(large, blocks, first_place, slots, positions[start..end], edit found[start..end])
    start = end
  }
}

// The slots are a small hash table of positions, with one in each lane. So a single shuffle looks
// up a whole block of hits.
inline fn slot_of(position: u16) -> Lane { Int(position & (block_size - 1)) }

// An empty slot holds a number that belongs in another, so it matches nothing.
inline fn empty_slots() -> Lanes { lanes(k => u16(k ^ 1)) }

inline fn is_free(slots: Lanes, slot: Lane) -> Bool { slot_of(slots[slot]) != slot }

simd fn list_slots(
  large: [[Spots; 2]],
  blocks: [LargeBlock],
  first_place: Size,
  slots: Lanes,
  positions: [u16],
  edit found: [List<Place>],
) {
  table = in_register(slots)
  for at, pair in large {
    (first, second) = (in_slots(pair[0].low, table), in_slots(pair[1].low, table))
    if first | second == 0 { continue }
    each_bit(u64(first) | (u64(second) << block_size), bit => {
      (spots, k) = (pair[bit / block_size], bit % block_size)
      if spots.fraction[k] >= blocks[at].reach[k] { return }
      number = positions.find(spots.low[k]) else panic("a slot has no position")
      found[number].push(Place(first_place + at * block_size + k))
    })
  }
}

inline fn in_slots(values: Lanes, slots: Lanes) -> u32 {
  row = in_register(values)
  held = lanes(k => slots[slot_of(row[k])])
  masks.bitmask_x32(k => held[k] == row[k])
}
