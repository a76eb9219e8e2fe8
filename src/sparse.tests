// Grows and changes images that have holes, as those from `create` do. The host has to find space
// for a write to a hole, and if its sync fails, writing it again doesn't save it.
import io
import system { FakeDisk }
import ./create { create_volume }
import ./image
import ./mirror { mirror_source }
import ./model { File }
import ./on_disk { files_on_disk, finish_update, grow_disk, header_on_disk }
import ./put { put_source }
import ./remove { remove_name }

with Fs, Disk, FileInfo, FileControl = FakeDisk.new()

// Returns the files that it holds.
fn create_disk(disk_size: Size, file_size: Size, cluster_size: Size = 512) -> List<File> {
  contents = List.filled_by(file_size, at => u8(at % 251 + 1))
  Fs.files["site/orders.txt"] = contents
  create_volume("disk", disk_size, cluster_size, "site")
  [File { name: "orders.txt", contents }]
}

// Its entries run on into a block of the table that was never written.
fn large_source() -> File {
  file = model.filled_file("photo", 1_200_000)
  Fs.files["photo"] = file.contents
  file
}

// The host may fill up once a growth is patching.
type Command =
  | grow(old_size: Size, new_size: Size, file_size: Size, does_host_fill: Bool)
  | put
  | mirror

// Makes the image and the source. Returns the files that the command should leave.
fn Command.set_up(self) -> List<File> {
  match self {
    :grow(old_size, _, file_size, _) => create_disk(old_size, file_size)
    :put => create_disk(2200 << 10, 600) + [large_source()]
    :mirror => {
      // The catalog's cluster is mostly a hole, and the appended records run on into it.
      _ = create_disk(200 << 10, 600, cluster_size: 16_384)
      names = List.filled_by(20, index => "{index.zero_pad(2)}".pad_end(250, 'n'))
      files = names.map(name => model.filled_file(name, if name == names[0] { 20_000 } else { 0 }))
      for file in files { Fs.files["new/{file.name}"] = file.contents }
      files
    }
  }
}

fn Command.run(self) {
  match self {
    :grow(_, new_size, _, _) => { _ = grow_disk(new_size) }
    :put => { _ = put_source(image.open_to_write("disk"), "photo", none) }
    :mirror => { _ = mirror_source(image.open_to_write("disk"), "new", none) }
  }
}

// Finishes the command after a failure, and restarts the host.
fn Command.recover(self, expected: [File]) {
  header = header_on_disk()
  if self is :grow(_, _, _, does_host_fill) {
    if does_host_fill and header.growth?.stage is some(:patching(_)) { Disk.free_bytes = 0 }
    @run()
    Disk.restart(0)
    return
  }

  // Once it's committed, it needs neither its source nor any more of the host's space.
  if header.update is not none {
    io.remove_tree(if self is :put { "photo" } else { "new" })
    Disk.free_bytes = 0
  } else if files_on_disk() != expected {
    @run()
  }

  finish_update()
  Disk.restart(0)
  finish_update()
}

// Fails each of the command's writes and syncs in turn, on a new disk. After each, it has to be
// finished, and the files have to outlast a restart.
fn fail_each_change(command: Command) {
  var changes = 0
  loop {
    with Fs, Disk, FileInfo, FileControl = FakeDisk.new() {
      expected = command.set_up()
      Fs.failing_changes = [changes]
      command.run() catch io.Error(_) {}
      if not Fs.failing_changes.is_empty() {
        // None was left to fail. A growth's three headers alone take 15.
        expect changes > if command is :grow(..) { 15 } else { 30 }
        return
      }

      command.recover(expected)
      expect files_on_disk() == expected
    }

    changes += 1
  }
}

test "links that move to a page of the table that was never written survive a failed sync" {
  set_time_limit(120s)
  fail_each_change(:grow(4 << 20, 5 << 20, 30_000, does_host_fill: false))
}

// Returns a disk's old and new sizes. The smaller ends partway through one of the host's blocks,
// and the larger is just large enough that the end of its table is a hole.
fn each_growth() -> (Size, Size) {
  old_size = each(41 << 10, 3 << 20)
  (old_size, old_size + each(100 << 10, 2500 << 10))
}

test "a sparse volume keeps its files, whichever write or sync fails" {
  set_time_limit(120s)
  (old_size, new_size) = each_growth()
  fail_each_change(:grow(old_size, new_size, each(600, 30_000), does_host_fill: false))
}

test "once the files can't be read, growth needs no more of the host's space to finish" {
  set_time_limit(120s)
  (old_size, new_size) = each_growth()
  fail_each_change(:grow(old_size, new_size, 30_000, does_host_fill: true))
}

test "a host that can't set space aside doesn't stop growth, but one that's full does" {
  files = create_disk(1 << 20, 30_000)
  Disk.reserve.answer_next(:failed(:full))
  expect grow_disk(2 << 20) fails io.Error { reason: :full, .. }
  expect files_on_disk() == files

  Disk.reserve.answer_next(:failed(:unsupported))
  grow_disk(2 << 20)
  expect files_on_disk() == files
}

test "a put into holes outlasts a restart, whichever write or sync failed at first" {
  set_time_limit(120s)
  fail_each_change(:put)
}

test "a mirror into holes outlasts a restart, whichever write or sync failed at first" {
  set_time_limit(120s)
  fail_each_change(:mirror)
}

test "a full host stops a put or a remove before it changes anything" {
  files = create_disk(2200 << 10, 600)
  _ = large_source()
  Disk.free_bytes = 0
  expect put_source(image.open_to_write("disk"), "photo", none) fails io.Error { reason: :full, .. }

  // This host counts its space by the byte, so even the gaps beside the headers are holes.
  expect remove_name(image.open_to_write("disk"), "orders.txt") fails io.Error { reason: :full, .. }
  expect header_on_disk().update is none and files_on_disk() == files
}
