test "packing keeps the lanes that are picked, in order" (row: Lanes, drawn: u32) {
  mask = each(drawn, 0, u32.max_value())
  var out = List.filled(block_size, u16(0)), expected = List<u16>()
  each_bit(mask, k => expected.push(row[k]))
  count = pack(row, k => (mask >> k) & 1 == 1, edit out)
  expect out[..count] == expected
}
