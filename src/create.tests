import file_details
import system { FakeDisk }
import ./model { File }
import ./on_disk { files_on_disk }

with Fs, Disk, FileInfo, FileControl = FakeDisk.new()

test "the plain reader finds just the files and folders that were copied in" {
  step = "d".repeat(250)
  expected = [
    File { name: step, is_folder: true },
    File { name: "{step}/{step}", is_folder: true },
    File { name: "{step}/{step}/{step}", contents: List.filled_by(600_000, at => u8(at % 251)) },
    File { name: "empty" },
    File { name: "index.html", contents: "<h1>Bakery</h1>".bytes },
  ]

  for file in expected {
    if not file.is_folder { Fs.files["site/{file.name}"] = file.contents }
  }

  create_volume("disk", 1 << 20, each(512, 65_536), "site")
  expect files_on_disk() == expected
}

test "of a link and a file that doesn't fit, the first by name is the one that's refused" {
  Fs.files["site/large"] = List.filled(20_000, u8(1))
  file_details.make_symlink("large", "site/shortcut")
  expect create_volume("disk", 16 << 10, 512, "site") fails Refusal.does_not_fit

  file_details.make_symlink("large", "site/alias")
  expect create_volume("disk", 16 << 10, 512, "site") fails source.Refusal.special_file("alias")
}
