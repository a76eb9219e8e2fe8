expect [1, 254, 255, 4094, 4095, 65_534, 65_535, max_clusters].map(count => Int(width_for(count)))
  == [8, 8, 12, 12, 16, 16, 32, 32]

test "two 12-bit entries share their middle byte" {
  var packed = [u8(0); 3]
  store(edit packed, 12, 0, 0xabc)
  store(edit packed, 12, 1, 0x123)
  expect packed == [0xbc, 0x3a, 0x12]
}

test "entries are packed lowest bit first" (numbers: List<u32>) {
  width = each(widest_first)
  values = numbers.map(number => Int(number) % (1 << width))
  var packed = List.filled((values.size * width).ceil_div(8), u8(0xff))
  for index, value in values { store(edit packed, width, index, value) }

  for bit in 0..values.size * width {
    expect Int(packed[bit / 8] >> (bit % 8)) & 1 == (values[bit / width] >> (bit % width)) & 1
  }

  for index, value in values { expect load(packed, width, index) == value }
}
