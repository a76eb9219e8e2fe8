import system { FakeDisk }
import ./model { Recipe }

with Fs, Disk, FileInfo, FileControl = FakeDisk.new()

fn extract_image(bytes: [u8]) {
  Fs.files["disk"] = bytes
  file = io.open("disk")
  extract_files(file, image.read_header(file), "out", _ => {})
}

test "scattered files come out as the plain reader reads them" (sizes: List<u16>, seed: u8) {
  recipe = Recipe {
    clusters: 400,
    retired: seed,
    file_sizes: sizes.map(size => Int(size)),
    scatter_seed: seed,
  }

  bytes = recipe.image()
  extract_image(bytes)

  expect io.list_names("out").size == sizes.size
  for file in model.parse(bytes).files { expect io.read("out/{file.name}") == file.contents }
}

test "folders are extracted, even empty ones and those whose paths are longer than a cluster" {
  bytes = Recipe {
    clusters: 60,
    file_sizes: List.filled(5, 600),
    folders: List.filled(6, 200),
    scatter_seed: 1,
  }.image()

  extract_image(bytes)

  files = model.parse(bytes).files
  expect io.walk("out", _ => true).size == 11 and files.count(file => file.is_folder) == 6
  for file in files {
    folder = io.Folder.open_to_read("out")
    if file.is_folder {
      expect folder.stat(file.name)?.kind == :folder
    } else {
      expect folder.read(file.name) == file.contents
    }
  }
}

test "a name can't lead out of the folder" {
  var bytes = Recipe { clusters: 10, file_sizes: [1, 1] }.image()
  at = bytes.find_bytes("1nnn") else panic("the second name is in the catalog")
  bytes[at..at + 3].copy_from("../")
  expect extract_image(bytes) fails io.Error { reason: :invalid, .. }
}

test "a file that's there already is kept" {
  Fs.files["out/0"] = "mine".bytes
  expect extract_image(Recipe { clusters: 10, file_sizes: [1] }.image()) fails io.Error {
    reason: :exists,
    ..,
  }

  expect io.read_text("out/0") == "mine"
}

test "a file that has been given the catalog's cluster isn't passed off as whole" {
  // The file has cluster 2, and the catalog has 3.
  var bytes = Recipe { clusters: 10, file_sizes: [20] }.image()
  bytes[8192 + 2 * 512] = 3
  expect extract_image(bytes) fails Damage.shared_clusters
}

test "files can be rescued from a volume that has a lost cluster" {
  var bytes = Recipe { clusters: 10, file_sizes: [700] }.image()
  contents = model.parse(bytes).files[0].contents
  bytes[8192 + 9] = 1
  expect extract_image(bytes) fails Damage.lost_clusters
  expect io.read("out/0") == contents
}

test "what could be read of a broken file stays" {
  // The first file has clusters 2 to 4.
  var bytes = Recipe { clusters: 10, file_sizes: [1500, 700] }.image()
  files = model.parse(bytes).files
  bytes[8192 + 1] = 0
  expect extract_image(bytes) fails Damage.broken_chain
  expect io.read("out/0") == files[0].contents[..1024]
  expect io.read("out/{files[1].name}") == files[1].contents
}

test "a broken catalog stops extract, and isn't blamed on a file" {
  // The catalog has clusters 2 to 4, since the files are empty.
  var bytes = Recipe { clusters: 10, file_sizes: List.filled(30, 0) }.image()
  bytes[8192] = 0
  Fs.files["disk"] = bytes
  file = io.open("disk")
  var named = 0
  expect extract_files(file, image.read_header(file), "out", _ => {
    named += 1
  }) fails Damage.broken_chain

  expect named == 0 and 0 < io.list_names("out").size < 30
}
