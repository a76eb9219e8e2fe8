import system { FakeDisk }
import ./model { Recipe }

with Fs, Disk, FileInfo, FileControl = FakeDisk.new()

// The simulated disk's torn writes don't show this, but a real one's could.
test "appending writes to no sector that has a record already" {
  Fs.files["disk"] = Recipe { clusters: 9, cluster_size: 1024, file_sizes: [1, 1] }.image()
  (original, file) = (io.read("disk"), image.open_to_write("disk"))
  header = image.read_header(file)
  last_cell = Place { cluster: header.catalog.first, offset: header.catalog.size - cell_size }
  _ = append_records(file, header, last_cell, List.filled(2000, u8(1)))

  end = model.parse(original).places[0].1 + sector_size
  expect io.read("disk")[..end] == original[..end]
}
