fn sample() -> Header {
  Header {
    layout: Layout { cluster_size: 512, table_clusters: 1, retired: 4, cluster_count: 250 },
    catalog: Chain { first: 6, size: 32 },
  }
}

test "a header reads back" (header: Header, repair_bit: Bool) {
  sector = header.encode(repair_bit)
  expect Header.decode(sector) == header and repair_bit_of(sector) == repair_bit
}

test "a mirror has a stage of its own, so that an older program can't finish it as a put" {
  stage = each(3, 4)
  mirror: Mirror? = if stage == 4 { Mirror { appended_at: 32, top: none } } else { none }
  cursor = Cursor { phase: :link_catalog, old_catalog: sample().catalog, mirror }
  update = Update { cursor, journal: Journal { start: 512, size: 0, checksum: 0 } }
  expect Header { ..sample(), update }.encode().load_le32(36) == stage
}

test "a growth's stages have the numbers that FORMAT.md gives, and an unknown one is refused" {
  journal = Journal { start: 512, size: 0, checksum: 0 }
  (stage, number) = each((Stage.moving, 1), (Stage.patching(journal), 2))
  var sector = Header { ..sample(), growth: Growth { disk_size: 9, moved: 0, stage } }.encode()
  expect sector.load_le32(36) == number and sample().encode().load_le32(36) == 0

  sector.store_le32(36, 5)
  sector.store_le32(checksum_at, checksum(sector))
  expect Header.decode(sector) is none
}

test "a header with any byte changed is refused" {
  var sector = sample().encode()
  sector[each(0..sector_size)] ^= 1
  expect Header.decode(sector) is none
}

test "an impossible layout is refused, even with the right checksum" {
  (at, value) = each((8, 768), (8, 256), (12, 0), (16, 5), (20, 0), (20, 400))
  var sector = sample().encode()
  sector.store_le32(at, u32(value))
  sector.store_le32(checksum_at, checksum(sector))
  expect Header.decode(sector) is none
}
