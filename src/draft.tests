import system { FakeDisk }
import ./image { gaps }
import ./journal { replay }

with Fs, Disk, FileInfo, FileControl = FakeDisk.new()

// No byte is zero, so a journal can leave none out.
fn junk() -> List<u8> { List.filled_by(table_start + 4096, at => u8(at % 251 + 1)) }

fn open_junk() -> io.File {
  Fs.files["disk"] = junk()
  io.open_to_write("disk")
}

test "an entry changes, and no other bit does, even at a sector's edge" {
  (cluster_count, width) = each((254, 8), (4094, 12), (65_534, 16), (65_535, 32))
  layout = Layout { cluster_size: 512, table_clusters: 512, retired: 0, cluster_count }
  index = min(each(0, 1, 127, 128, 255, 256, 340, 341, 342, 682, 683), cluster_count - 1)
  entry = each(0, 1, cluster_count + 1)
  file = open_junk()
  var draft = Draft(file), expected = junk()
  draft.set_entry(layout, index + 2, entry)
  replay(file, draft.save(gaps[0]))

  for bit in 0..width {
    (at, mask) = (table_start + (index * width + bit) / 8, u8(1 << ((index * width + bit) % 8)))
    expected[at] = if (entry >> bit) % 2 == 1 { expected[at] | mask } else { expected[at] & ~mask }
  }

  expect io.read("disk")[table_start..] == expected[table_start..]
}

test "a full draft fits in either gap, and an entry that half fits is left out" {
  file = open_junk()
  var draft = Draft(file), expected = junk()
  for at in [0, 2, 3, 4, 5].map(sector => table_start + sector * 512) {
    draft.write(at, "new")
    expected[at..at + 3].copy_from("new")
  }

  // This spans the table's seventh and eighth sectors.
  layout = Layout { cluster_size: 512, table_clusters: 12, retired: 0, cluster_count: 4094 }
  expect draft.set_entry(layout, 2389 + 2, 0) fails Full {}

  start = each(gaps)
  replay(file, draft.save(start))
  expected[start..start + gap_size].copy_from(io.read("disk")[start..start + gap_size])
  expect io.read("disk") == expected
}
