import system { FakeDisk }

with Fs, Disk, FileInfo, FileControl = disk_with_site()

fn disk_with_site() -> FakeDisk {
  var disk = FakeDisk.new()
  for path in ["images/disk", "site/img/a.svg", "site/img.txt"] { disk.files[path] = "data".bytes }
  disk
}

// A folder's name is given a slash.
fn names(source: Path, as_name: Str? = none) -> List<Text> {
  gather(source, as_name, io.open("images/disk").stat()).map((name, item) => {
    system.decode_file_name(name) + if item is :folder { "/" } else { "" }
  })
}

test "a file has its own name or the one that's given, and a folder's contents go inside that" {
  expect names("site/img/a.svg") == ["a.svg"]
  expect names("site/img/a.svg", "x/y/z") == ["x/", "x/y/", "x/y/z"]
  expect names("site") == ["img/", "img.txt", "img/a.svg"]
  expect names("site/img", "x/y") == ["x/", "x/y/", "x/y/a.svg"]
}

test "a name is only refused once its whole path is too long" {
  expect names("site/img.txt", "n".repeat(65_535)).size == 1
  expect names("site/img.txt", "n".repeat(65_536)) fails create.Refusal.long_name(_)
  expect names("site/img", "n".repeat(65_529)).size == 2
  expect names("site/img", "n".repeat(65_530)) fails create.Refusal.long_name(_)
}

test "a link is refused, unless it's the folder to copy from" {
  file_details.make_symlink("site/img", "to_folder")
  expect names("to_folder") == ["a.svg"]

  file_details.make_symlink("img.txt", "site/link")
  expect names(each("site", "site/link")) fails create.Refusal.special_file(_)
}

test "the image is refused under any name" {
  file_details.make_hard_link("images/disk", "site/img/alias")
  expect names(
    each("images/disk", "images", ".", "site", "site/img/alias")
  ) fails Refusal.holds_image
}
