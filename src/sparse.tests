// Grows images that have holes, as those from `create` do. The host has to find space for a write
// to a hole, and if its sync fails, writing it again doesn't save it.
import io
import system { FakeDisk }
import ./create { create_volume }
import ./growth { carry_out }
import ./image
import ./model { File }
import ./survey { survey }

with Fs, Disk, FileInfo, FileControl = FakeDisk.new()

// Returns the files that it holds.
fn create_disk(disk_size: Size, file_size: Size) -> List<File> {
  contents = List.filled_by(file_size, at => u8(at % 251 + 1))
  Fs.files["site/orders.txt"] = contents
  create_volume("disk", disk_size, 512, "site")
  [File { name: "orders.txt", contents }]
}

fn grow_disk(disk_size: Size) {
  file = io.open_to_write("disk", create: false)
  header = image.read_header(file)
  _ = carry_out(file, header, survey(file, header, disk_size))
}

fn files_on_disk() -> List<File> { model.parse(io.read("disk")).files }

// Fails the write or the sync that comes after `changes` others, and then grows again.
fn grow_despite_failure(disk_size: Size, changes: Int) {
  Fs.failing_changes = [Disk.changes_tried + changes]
  grow_disk(disk_size) catch io.Error(_) {}
  Fs.failing_changes = []
  grow_disk(disk_size)
  Disk.restart(0)
}

test "links that move to a page of the table that was never written survive a failed sync" {
  files = create_disk(4 << 20, 30_000)
  grow_despite_failure(5 << 20, each(0..24))
  expect files_on_disk() == files
}
