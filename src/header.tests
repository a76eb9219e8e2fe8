import ./cursor { Closing, Progress }

fn sample() -> Header {
  Header {
    layout: Layout { cluster_size: 512, table_clusters: 1, retired: 4, cluster_count: 250 },
    catalog: Chain { first: 6, size: 32 },
  }
}

test "a header reads back" (header: Header, repair_bit: Bool) {
  sector = header.encode(repair_bit)
  expect Header.decode(sector) == header and repair_bit_of(sector) == repair_bit
}

test "a mirror has a stage of its own, so that an older program can't finish it as a put" {
  (progress, stage) = each(
    (Progress.plain(:link_catalog), 3),
    (Progress.mirror(Mirror { appended_at: 32, top: none }, :link_catalog(32)), 4),
  )

  cursor = Cursor { old_catalog: sample().catalog, progress }
  update = Update { cursor, journal: Journal { start: 512, size: 0, checksum: 0 } }
  expect Header { ..sample(), update }.encode().load_le32(36) == stage
}

// Every field is filled in, since earlier versions left old values in the unused ones.
fn progress_in(stage: u32, phase: u32) -> Progress? {
  var sector = sample().encode()
  clusters = [(108, 11), (120, 12), (152, 13)]
  sizes = [(112, 160), (124, 320), (132, 48), (140, 640), (156, 80)]
  for (at, number) in clusters { sector.store_le32(at, u32(number)) }
  for (at, size) in sizes { sector.store_le64(at, u64(size)) }
  sector.store_le32(148, 1)
  sector.store_le32(36, stage)
  sector.store_le32(80, phase)
  sector.store_le32(checksum_at, checksum(sector))
  (try Header.decode(sector)).update?.cursor.progress
}

test "each phase of an update is read from the fields that FORMAT.md gives it" {
  (next, other) = (Place { cluster: 11, offset: 160 }, Place { cluster: 12, offset: 320 })
  closing = Closing { from: next, to: other, copying: 48 }
  expect progress_in(3, 0) == :plain(:link_catalog)
  expect progress_in(3, 1) == :plain(:link_files(next))
  expect progress_in(3, 2) == :plain(:free_replaced(next, other))
  expect progress_in(3, 3) == :plain(:free_removed(next, other))
  expect progress_in(3, 4) == :plain(:end(:close_gaps(closing)))
  expect progress_in(3, 5) == :plain(:end(:free_catalog))
  expect progress_in(3, 6) == :plain(:end(:done))

  mirror = Mirror { appended_at: 640, top: Place { cluster: 13, offset: 80 } }
  expect progress_in(4, 0) == :mirror(mirror, :link_catalog(320))
  expect progress_in(4, 1) == :mirror(mirror, :link_files(next, 320))
  expect progress_in(4, 2) == :mirror(mirror, :merge(next, other))
  expect progress_in(4, 4) == :mirror(mirror, :end(:close_gaps(closing)))
  expect progress_in(4, 5) == :mirror(mirror, :end(:free_catalog))
  expect progress_in(4, 6) == :mirror(mirror, :end(:done))
  expect progress_in(3, 7) is none and progress_in(4, 7) is none
}

test "a growth's stages have the numbers that FORMAT.md gives, and an unknown one is refused" {
  journal = Journal { start: 512, size: 0, checksum: 0 }
  (stage, number) = each((Stage.moving, 1), (Stage.patching(journal), 2))
  var sector = Header { ..sample(), growth: Growth { disk_size: 9, moved: 0, stage } }.encode()
  expect sector.load_le32(36) == number and sample().encode().load_le32(36) == 0

  sector.store_le32(36, 5)
  sector.store_le32(checksum_at, checksum(sector))
  expect Header.decode(sector) is none
}

test "a header with any byte changed is refused" {
  var sector = sample().encode()
  sector[each(0..sector_size)] ^= 1
  expect Header.decode(sector) is none
}

test "an impossible layout is refused, even with the right checksum" {
  (at, value) = each((8, 768), (8, 256), (12, 0), (16, 5), (20, 0), (20, 400))
  var sector = sample().encode()
  sector.store_le32(at, u32(value))
  sector.store_le32(checksum_at, checksum(sector))
  expect Header.decode(sector) is none
}
