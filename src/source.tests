import system { FakeDisk }
import tasks

with Fs, Disk, FileInfo, FileControl = disk_with_site()

fn disk_with_site() -> FakeDisk {
  var disk = FakeDisk.new()
  for path in ["images/disk", "site/img/a.svg", "site/img.txt"] { disk.files[path] = "data".bytes }
  disk
}

// A folder's name is given a slash.
fn names(source: Path, as_name: Str? = none) -> List<Text> {
  gather(source, as_name, io.open("images/disk").stat()).map((name, item) => {
    system.decode_file_name(name) + if item is :folder { "/" } else { "" }
  })
}

test "a file has its own name or the one that's given, and a folder's contents go inside that" {
  expect names("site/img/a.svg") == ["a.svg"]
  expect names("site/img/a.svg", "x/y/z") == ["x/", "x/y/", "x/y/z"]
  expect names("site") == ["img/", "img.txt", "img/a.svg"]
  expect names("site/img", "x/y") == ["x/", "x/y/", "x/y/a.svg"]
}

test "a name is only refused once its whole path is too long" {
  expect names("site/img.txt", "n".repeat(65_535)).size == 1
  expect names("site/img.txt", "n".repeat(65_536)) fails Refusal.long_name(_)
  expect names("site/img", "n".repeat(65_529)).size == 2
  expect names("site/img", "n".repeat(65_530)) fails Refusal.long_name(_)
}

test "a link is refused, unless it's the folder to copy from" {
  file_details.make_symlink("site/img", "to_folder")
  expect names("to_folder") == ["a.svg"]

  file_details.make_symlink("img.txt", "site/link")
  expect names(each("site", "site/link")) fails Refusal.special_file(_)
}

test "the image is refused under any name" {
  file_details.make_hard_link("images/disk", "site/img/alias")
  expect names(
    each("images/disk", "images", ".", "site", "site/img/alias")
  ) fails Refusal.holds_image
}

test "neither way of reading takes a file whose size isn't the one that was listed" {
  size = each(0, 3, 5)
  expect read_checking_size("site/img.txt", size, (_, _) => {}) fails io.Error {
    reason: :changed,
    ..,
  }

  expect read_checking_size_and_time("site/img.txt", size, (_, _) => {}) fails io.Error {
    reason: :changed,
    ..,
  }
}

fn rewrite_page() {
  _ = tasks.sleep(1s)
  io.open_to_write("site/img.txt").write_at(0, "DATA")
}

test "only put's way of reading notices a rewrite at the same size" {
  expect read_checking_size("site/img.txt", 4, (_, _) => rewrite_page()) succeeds
  expect read_checking_size_and_time("site/img.txt", 4, (_, _) => rewrite_page()) fails io.Error {
    reason: :changed,
    ..,
  }
}
