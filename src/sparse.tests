// Grows and changes images that have holes, as those from `create` do. The host has to find space
// for a write to a hole, and if its sync fails, writing it again doesn't save it.
import io
import system { FakeDisk }
import ./create { create_volume }
import ./growth { carry_out }
import ./image
import ./mirror { mirror_source }
import ./model { File }
import ./put { put_source }
import ./remove { remove_name }
import ./survey { survey }
import ./update

with Fs, Disk, FileInfo, FileControl = FakeDisk.new()

// Returns the files that it holds.
fn create_disk(disk_size: Size, file_size: Size, cluster_size: Size = 512) -> List<File> {
  contents = List.filled_by(file_size, at => u8(at % 251 + 1))
  Fs.files["site/orders.txt"] = contents
  create_volume("disk", disk_size, cluster_size, "site")
  [File { name: "orders.txt", contents }]
}

fn grow_disk(disk_size: Size) {
  file = io.open_to_write("disk", create: false)
  header = image.read_header(file)
  _ = carry_out(file, header, survey(file, header, disk_size))
}

fn files_on_disk() -> List<File> { model.parse(io.read("disk")).files }

// Fails each write and sync of a growth in turn, on a new disk. After each, another run has to
// finish it, and the files have to outlast a restart. The host may fill up once it's patching.
fn fail_each_change(old_size: Size, new_size: Size, file_size: Size, does_host_fill: Bool = false) {
  var changes = 0
  loop {
    with Fs, Disk, FileInfo, FileControl = FakeDisk.new() {
      files = create_disk(old_size, file_size)
      Fs.failing_changes = [changes]
      grow_disk(new_size) catch io.Error(_) {}
      if not Fs.failing_changes.is_empty() {
        expect changes > 15  // its three headers alone take that many
        return
      }

      stage = image.read_header(io.open("disk")).growth?.stage
      if does_host_fill and stage is some(:patching(_)) { Disk.free_bytes = 0 }
      grow_disk(new_size)
      Disk.restart(0)
      expect files_on_disk() == files
    }

    changes += 1
  }
}

test "links that move to a page of the table that was never written survive a failed sync" {
  set_time_limit(120s)
  fail_each_change(4 << 20, 5 << 20, 30_000)
}

// Returns a disk's old and new sizes. The smaller ends partway through one of the host's blocks,
// and the larger is just large enough that the end of its table is a hole.
fn each_growth() -> (Size, Size) {
  old_size = each(41 << 10, 3 << 20)
  (old_size, old_size + each(100 << 10, 2500 << 10))
}

test "a sparse volume keeps its files, whichever write or sync fails" {
  set_time_limit(120s)
  (old_size, new_size) = each_growth()
  fail_each_change(old_size, new_size, each(600, 30_000))
}

test "once the files can't be read, growth needs no more of the host's space to finish" {
  set_time_limit(120s)
  (old_size, new_size) = each_growth()
  fail_each_change(old_size, new_size, 30_000, does_host_fill: true)
}

test "a host that can't set space aside doesn't stop growth, but one that's full does" {
  files = create_disk(1 << 20, 30_000)
  Disk.reserve.answer_next(:failed(:full))
  expect grow_disk(2 << 20) fails io.Error { reason: :full, .. }
  expect files_on_disk() == files

  Disk.reserve.answer_next(:failed(:unsupported))
  grow_disk(2 << 20)
  expect files_on_disk() == files
}

// Its entries run on into a block of the table that was never written.
fn large_source() -> File {
  file = model.filled_file("photo", 1_200_000)
  Fs.files["photo"] = file.contents
  file
}

test "a put into holes outlasts a restart, whichever write or sync failed at first" {
  set_time_limit(120s)
  var changes = 0
  loop {
    with Fs, Disk, FileInfo, FileControl = FakeDisk.new() {
      files = create_disk(2200 << 10, 600) + [large_source()]
      Fs.failing_changes = [changes]
      _ = put_source(image.open_to_write("disk"), "photo", none) catch io.Error(_) {}
      if not Fs.failing_changes.is_empty() {
        expect changes > 30
        return
      }

      // Once it's committed, it needs neither its source nor any more of the host's space.
      if image.read_header(io.open("disk")).update is not none {
        io.remove("photo")
        Disk.free_bytes = 0
      } else if files_on_disk() != files {
        _ = put_source(image.open_to_write("disk"), "photo", none)
      }

      _ = update.finish_interrupted(image.open_to_write("disk"))
      Disk.restart(0)
      _ = update.finish_interrupted(image.open_to_write("disk"))
      expect files_on_disk() == files
    }

    changes += 1
  }
}

// The catalog's cluster is mostly a hole, and the appended records run on into it.
test "a mirror into holes does too" {
  set_time_limit(120s)
  names = List.filled_by(20, index => "{index.zero_pad(2)}".pad_end(250, 'n'))
  files = names.map(name => model.filled_file(name, if name == names[0] { 20_000 } else { 0 }))
  var changes = 0
  loop {
    with Fs, Disk, FileInfo, FileControl = FakeDisk.new() {
      _ = create_disk(200 << 10, 600, cluster_size: 16_384)
      for file in files { Fs.files["new/{file.name}"] = file.contents }
      Fs.failing_changes = [changes]
      _ = mirror_source(image.open_to_write("disk"), "new", none) catch io.Error(_) {}
      if not Fs.failing_changes.is_empty() {
        expect changes > 30
        return
      }

      if image.read_header(io.open("disk")).update is not none {
        io.remove_tree("new")
        Disk.free_bytes = 0
      } else if files_on_disk() != files {
        _ = mirror_source(image.open_to_write("disk"), "new", none)
      }

      _ = update.finish_interrupted(image.open_to_write("disk"))
      Disk.restart(0)
      _ = update.finish_interrupted(image.open_to_write("disk"))
      expect files_on_disk() == files
    }

    changes += 1
  }
}

test "a full host stops a put or a remove before it changes anything" {
  files = create_disk(2200 << 10, 600)
  _ = large_source()
  Disk.free_bytes = 0
  expect put_source(image.open_to_write("disk"), "photo", none) fails io.Error { reason: :full, .. }

  // This host counts its space by the byte, so even the gaps beside the headers are holes.
  expect remove_name(image.open_to_write("disk"), "orders.txt") fails io.Error { reason: :full, .. }
  expect image.read_header(io.open("disk")).update is none and files_on_disk() == files
}
