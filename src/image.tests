import system { FakeDisk }
import ./model { Recipe }

with Fs, Disk, FileInfo, FileControl = FakeDisk.new()

test "one power cut can't catch both copies of the header being written" {
  Fs.files["disk"] = Recipe { clusters: 1, file_sizes: [] }.image()
  file = io.open_to_write("disk")
  var header = read_header(file)

  // A run is killed before it syncs one copy, and the next loses power as it starts on the other.
  header.layout.retired = 1
  file.write_at(primary_at, header.encode())
  Disk.power_loss_after = 1
  expect write_header(file, header) fails io.Error { .. }
  Disk.restart(0)

  expect header_at(io.open("disk"), primary_at) == header
}

test "a torn copy whose repair fails to sync isn't relied on, though it reads back" {
  Fs.files["disk"] = Recipe { clusters: 1, file_sizes: [] }.image()
  Disk.garbles_torn_writes = true
  header = read_header(io.open("disk"))

  // An earlier repair may have flipped the bit.
  if each(false, true) {
    tear(primary_at)
    write_header_anew(header)
  }

  tear(each(primary_at, backup_at))
  Fs.failing_changes = [each(0..5)]
  expect write_header_anew(header) fails io.Error { .. }
  Disk.power_loss_after = each(0..5)
  write_header_anew(header) catch io.Error(_) {}
  Disk.restart(each(0..30))

  expect read_header(io.open("disk")) == header
}

fn tear(at: Int) {
  file = io.open_to_write("disk")
  file.write_at(at, "torn")
  file.sync()
}

fn write_header_anew(header: Header) { write_header(open_to_write("disk"), header) }
