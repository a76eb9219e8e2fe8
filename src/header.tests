fn sample() -> Header {
  Header {
    layout: Layout { cluster_size: 512, table_clusters: 1, retired: 4, cluster_count: 250 },
    catalog: Chain { first: 6, size: 32 },
  }
}

test "a header reads back" (header: Header, repair_bit: Bool) {
  sector = header.encode(repair_bit)
  expect Header.decode(sector) == header and repair_bit_of(sector) == repair_bit
}

test "a header with any byte changed is refused" {
  var sector = sample().encode()
  sector[each(0..sector_size)] ^= 1
  expect Header.decode(sector) is none
}

test "an impossible layout is refused, even with the right checksum" {
  (at, value) = each((8, 768), (8, 256), (12, 0), (16, 5), (20, 0), (20, 400))
  var sector = sample().encode()
  sector.store_le32(at, u32(value))
  sector.store_le32(checksum_at, checksum(sector))
  expect Header.decode(sector) is none
}
