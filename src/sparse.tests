// Grows images that have holes, as those from `create` do. The host has to find space for a write
// to a hole, and if its sync fails, writing it again doesn't save it.
import io
import system { FakeDisk }
import ./create { create_volume }
import ./growth { carry_out }
import ./image
import ./model { File }
import ./survey { survey }

with Fs, Disk, FileInfo, FileControl = FakeDisk.new()

// Returns the files that it holds.
fn create_disk(disk_size: Size, file_size: Size) -> List<File> {
  contents = List.filled_by(file_size, at => u8(at % 251 + 1))
  Fs.files["site/orders.txt"] = contents
  create_volume("disk", disk_size, 512, "site")
  [File { name: "orders.txt", contents }]
}

fn grow_disk(disk_size: Size) {
  file = io.open_to_write("disk", create: false)
  header = image.read_header(file)
  _ = carry_out(file, header, survey(file, header, disk_size))
}

fn files_on_disk() -> List<File> { model.parse(io.read("disk")).files }

// More than the writes, resizes and syncs of any of these growths.
const max_changes = 48

// Fails the write or the sync that comes after `changes` others.
fn fail_during_growth(disk_size: Size, changes: Int) {
  Fs.failing_changes = [changes]
  grow_disk(disk_size) catch io.Error(_) { expect changes < max_changes - 1 }
  Fs.failing_changes = []
}

fn grow_despite_failure(disk_size: Size, changes: Int) {
  fail_during_growth(disk_size, changes)
  grow_disk(disk_size)
  Disk.restart(0)
}

test "links that move to a page of the table that was never written survive a failed sync" {
  files = create_disk(4 << 20, 30_000)
  grow_despite_failure(5 << 20, each(0..max_changes))
  expect files_on_disk() == files
}

// Returns a disk's old and new sizes. The smaller ends partway through one of the host's blocks,
// and the larger is just large enough that the end of its table is a hole.
fn each_growth() -> (Size, Size) {
  old_size = each(41 << 10, 3 << 20)
  (old_size, old_size + each(100 << 10, 2500 << 10))
}

test "a sparse volume keeps its files, whichever write or sync fails" {
  set_time_limit(120s)
  (old_size, new_size) = each_growth()
  files = create_disk(old_size, each(600, 30_000))
  grow_despite_failure(new_size, each(0..max_changes))
  expect files_on_disk() == files
}

test "once the files can't be read, growth needs no more of the host's space to finish" {
  set_time_limit(120s)
  (old_size, new_size) = each_growth()
  files = create_disk(old_size, 30_000)
  fail_during_growth(new_size, each(0..max_changes))
  if image.read_header(io.open("disk")).growth?.stage is not some(:patching(_)) { return }

  Disk.free_bytes = 0
  grow_disk(new_size)
  expect files_on_disk() == files
}

test "a host that can't set space aside doesn't stop growth, but one that's full does" {
  files = create_disk(1 << 20, 30_000)
  Disk.reserve.answer_next(:failed(:full))
  expect grow_disk(2 << 20) fails io.Error { reason: :full, .. }
  expect files_on_disk() == files

  Disk.reserve.answer_next(:failed(:unsupported))
  grow_disk(2 << 20)
  expect files_on_disk() == files
}
