import system { FakeDisk }
import ./model { Recipe }

with Fs, Disk, FileInfo, FileControl = FakeDisk.new()

fn extract_image(bytes: [u8]) {
  Fs.files["disk"] = bytes
  file = io.open("disk")
  extract_files(file, image.read_header(file), "out")
}

test "scattered files come out as the plain reader reads them" (sizes: List<u16>, seed: u8) {
  recipe = Recipe {
    clusters: 400,
    retired: seed,
    file_sizes: sizes.map(size => Int(size)),
    scatter_seed: seed,
  }

  bytes = recipe.image()
  extract_image(bytes)

  expect io.list_names("out").size == sizes.size
  for file in model.parse(bytes).files { expect io.read("out/{file.name}") == file.contents }
}

test "a name can't lead out of the folder" {
  var bytes = Recipe { clusters: 10, file_sizes: [1, 1] }.image()
  at = bytes.find_bytes("1nnn") else panic("the second name is in the catalog")
  bytes[at..at + 3].copy_from("../")
  expect extract_image(bytes) fails io.Error { reason: :invalid, .. }
}

test "a file that's there already is kept" {
  Fs.files["out/0"] = "mine".bytes
  expect extract_image(Recipe { clusters: 10, file_sizes: [1] }.image()) fails io.Error {
    reason: :exists,
    ..,
  }

  expect io.read_text("out/0") == "mine"
}
