fn disk_of(room: Size) -> Size { table_start + room * 512 }

expect largest(0, 512) is none
expect largest(disk_of(2) - 1, 512) is none

expect largest(disk_of(2), 512)
  == Layout { cluster_size: 512, table_clusters: 1, retired: 0, cluster_count: 1 }

expect largest(1 << 56, 512)?.cluster_count == max_clusters

test "entries stay narrow until wider ones would give more clusters" {
  // A full 16-bit table takes 256 clusters, and the smallest 32-bit one takes 512.
  expect largest(disk_of(65_534 + 256), 512) == largest(disk_of(65_534 + 512), 512)
  expect largest(disk_of(65_534 + 512), 512)?.width() == 16
  expect largest(disk_of(65_535 + 512), 512)?.width() == 32
}

test "no size of table gives more clusters, and no smaller one gives as many" (min_table: u8) {
  room = each(0, 240, 4090, 65_780, 66_030) + each(0..30)
  var best: Layout? = none
  for table_clusters in Int(min_table)..min(room, 600) {
    for width in entries.widest_first {
      cluster_count =
        min(min(room - table_clusters, table_clusters * 4096 / width), capacity(width))
      if cluster_count > (best?.cluster_count else 0) {
        best = Layout { cluster_size: 512, table_clusters, retired: 0, cluster_count }
      }
    }
  }

  expect largest(disk_of(room), 512, min_table) == best
}
