import system { FakeDisk }
import ./model { Recipe }

with Fs, Disk, FileInfo, FileControl = FakeDisk.new()

test "one power cut can't catch both copies of the header being written" {
  Fs.files["disk"] = Recipe { clusters: 1, file_sizes: [] }.image()
  file = io.open_to_write("disk")
  var header = read_header(file)

  // A run is killed before it syncs one copy, and the next loses power as it starts on the other.
  header.layout.retired = 1
  file.write_at(primary_at, header.encode())
  Disk.power_loss_after = 1
  expect write_header(file, header) fails io.Error { .. }
  Disk.restart(0)

  expect header_at(io.open("disk"), primary_at) == header
}
