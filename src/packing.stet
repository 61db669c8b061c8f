// Vectors of 16-bit numbers, with a lane for each prime of a block, and how to pack them.
import masks
import ./bit_matrix { each_bit }
import ./residues { Lane, Residues, block_size }

pub type Lanes = [u16; block_size]

pub inline fn lanes(value: fn(Lane) -> u16) -> Lanes {
  var row = [u16(0); block_size]
  for k in 0..block_size { row[k] = value(k) }
  row
}

// Loads a block of the values into a vector.
pub inline fn block_of(values: [u16], at: Size) -> Lanes {
  block = values.chunk(at, block_size)
  lanes(k => block[k])
}

pub inline fn low_bits(values: Residues) -> Lanes {
  lanes(k => u16.wrap(residues.whole(values[k])))
}

// Writes the lanes that are picked, and returns how many that is. The rest of `out` is scratch.
pub inline fn pack(row: Lanes, is_picked: fn(Lane) -> Bool, edit out: [u16]) -> Size {
  require out.size == block_size

  picked = masks.bitmask_x32(k => is_picked(k))
  var count: Size = 0
  for group in 0..block_size / group_size {
    mask = u8.wrap(picked >> (group * group_size))

    // These loops are a load, a shuffle and a store. As one loop, they take many more instructions.
    var members = [u16(0); group_size], packed = [u16(0); group_size]
    for k in 0..group_size { members[k] = row[group * group_size + k] }
    for k in 0..group_size {
      packed[k] = members[Int(packing_orders[mask][k] & (group_size - 1))]
    }

    for k in 0..group_size { out[count + k] = packed[k] }
    count += mask.count_ones()
  }

  count
}

// Lanes are packed this many at a time. For each mask, the table lists the lanes that it has.
const group_size = 8
const packing_orders: [[u16; group_size]; 1 << group_size] = all_packing_orders()

fn all_packing_orders() -> [[u16; group_size]; 1 << group_size] {
  var orders = [[u16(0); group_size]; 1 << group_size]
  for mask in 0..1 << group_size {
    var count = 0
    each_bit(u64(mask), lane => {
      orders[mask][count] = u16(lane)
      count += 1
    })
  }

  orders
}
