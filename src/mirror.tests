import system { FakeDisk }
import ./model { File, Recipe, filled_file }
import ./on_disk { grow_disk, refused_size, volume }
import ./put

with Fs, Disk, FileInfo, FileControl = FakeDisk.new()

fn mirror_folder(top: Str?) -> Summary { mirror_source(image.open_to_write("disk"), "new", top) }

fn prefix_of(top: Str?) -> Text {
  if top is some(folder) { "{folder}/" } else { "" }
}

// Checks a mirror against the plain reader, which also finds any cluster that's lost. If there are
// too few, it has to be refused, and to fit once the volume has grown as it says. The files have
// their paths in the volume. Returns how many clusters it lacked.
fn mirror_and_check(files: [File], top: Str?) -> ignorable Int {
  io.remove_tree("new")
  for file in files {
    Fs.files["new/{file.name.trim_prefix(prefix_of(top))}"] = file.contents
  }

  (original, was) = (io.read("disk"), volume())
  lacking = max(was.clusters_to_mirror(files) - was.free(), 0)
  if lacking > 0 {
    size = refused_size(lacking, () => mirror_folder(top))
    expect io.read("disk") == original
    grow_disk(size)
  }

  size = io.read("disk").size
  summary = mirror_folder(top)
  now = volume()
  expect now.files == model.after_mirror(was.files, files, top) and io.read("disk").size == size

  (old_files, new_files) = (plain_files(was.files), plain_files(now.files))
  replaced = files.count(file => old_files.has(file.name))
  removed = old_files.count((name, _) => not new_files.has(name))
  expect summary == Summary { added: files.size - replaced, replaced, removed, free: now.free() }

  // Without the model's help: the place has just the source's files, and the rest are as they were.
  var expected = copy old_files
  expected.retain((name, _) => not name.starts_with(prefix_of(top)))
  for file in files { expected[file.name] = file.contents }
  expect new_files == expected
  lacking
}

fn plain_files(files: [File]) -> Map<Text, List<u8>> {
  Map.of(files.filter(file => not file.is_folder), file => (file.name, file.contents))
}

type Sources = List<(u8, List<(u8, u16)>)> where it.size <= 4

test "any folder can be mirrored in any place of any volume, if it has the clusters" (
  spare: u8,
  sizes: List<u16>,
  seed: u8?,
  are_clusters_large: Bool,
  sources: Sources,
) {
  var recipe = Recipe {
    clusters: 1,
    cluster_size: if are_clusters_large { 2048 } else { 512 },
    file_sizes: sizes.map(size => Int(size) % 3000),
    folders: [3, 2],
    scatter_seed: seed.map(number => Int(number)),
  }

  recipe.clusters = recipe.catalog_clusters() + sizes.size * 2 + spare % 64
  Fs.files["disk"] = recipe.image()
  for (place, picks) in sources {
    top: Str? = ["ddd", "ddd/dd", "dd", "ddd/a/b"].get(place % 6)
    present =
      volume().files.filter(file => not file.is_folder and file.name.starts_with(prefix_of(top)))
    var files = Map<Text, File>()
    for (choice, size) in picks {
      name: Text = present.get(Int(choice) - 5)?.name
        else "{prefix_of(top)}{["", "dd/", "a/b/", "a."][choice % 4]}f{choice}"
      same = present.first_where(file => file.name == name and size % 2 == 0)
      files[name] = same else filled_file(name, Int(size) % 3000)
    }

    if not files.is_empty() { mirror_and_check(files.values(), top) }
  }
}

type Fate = kept | changed | dropped

// Each of the place's files meets its fate, and the source has new ones of these sizes too.
fn source_for(was: model.Volume, top: Str?, fates: [Fate], new_sizes: [u16]) -> List<File> {
  var files = List<File>()
  for index, file in was.files {
    if file.is_folder or not file.name.starts_with(prefix_of(top)) { continue }
    match fates.get(index) else :kept {
      :kept => files.push(file)
      :changed => files.push(filled_file(file.name, file.contents.size / 2 + 1))
      :dropped => {}
    }
  }

  for index, size in new_sizes {
    files.push(filled_file("{prefix_of(top)}new{index}", Int(size) % 3000))
  }

  files
}

test "a mirror fits in just the clusters that it writes, and lacks one with one fewer" (
  sizes: List<u16>,
  fates: List<Fate>,
  new_sizes: List<u16>,
  seed: u8?,
  name_size: u8,
) {
  long = "x".repeat(max(Int(name_size), 1))
  top = ["ddd", "absent", "ddd/{long}/{long}/{long}"].get(each(0..4))
  var recipe = Recipe {
    clusters: 1,
    file_sizes: sizes.map(size => Int(size) % 3000),
    folders: [3],
    scatter_seed: seed.map(number => Int(number)),
  }

  used = recipe.catalog_clusters() + recipe.file_sizes.sum(size => size.ceil_div(512))
  recipe.clusters = used
  full = model.parse(recipe.image())
  needed = full.clusters_to_mirror(source_for(full, top, fates, new_sizes))
  lacking = min(each(0, 1), needed)
  recipe.clusters += needed - lacking
  Fs.files["disk"] = recipe.image()
  files = source_for(volume(), top, fates, new_sizes)
  if not files.is_empty() { expect mirror_and_check(files, top) == lacking }
}

test "a mirror into a volume with no catalog needs just the clusters that it writes" {
  (top, lacking) = (["a/b"].get(each(0, 1)), each(0, 1))
  Fs.files["disk"] = Recipe { clusters: 3 - lacking, file_sizes: [] }.image()
  expect mirror_and_check([filled_file("{prefix_of(top)}page", 600)], top) == lacking
}

// A volume of 60 files that have two clusters each, a third of which are in the folder ddd/dd. Its
// catalog has 6 clusters.
fn fill_all_but(free: Int) {
  Fs.files["disk"] = Recipe {
    clusters: 126 + free,
    file_sizes: List.filled(60, 1000),
    folders: [3, 2],
    scatter_seed: 1,
  }.image()

  expect volume().free() == free
}

test "the files that a mirror removes make no room for new bytes" {
  free = each(0..4)
  fill_all_but(free)
  expect mirror_and_check([filled_file("ddd/dd/a", 1025)], "ddd/dd") == 3 - free
}

test "a volume with no free cluster is cleared out, if the files that stay are unchanged" {
  fill_all_but(0)
  expect mirror_and_check(volume().files.filter(file => file.name == "0"), none) == 0
  expect volume().files.size == 1

  // With nothing to remove or to copy, it still needs room for the source's records.
  fill_all_but(0)
  expect mirror_and_check(volume().files.filter(file => not file.is_folder), none) == 6
}

// The record of ddd is misnamed, so ddd is new too, and yet there are files in it to keep.
test "a mirror covers just the new folder, however many clusters on its record is appended" {
  part = "x".repeat(each(1, 100, 255))
  top = "ddd/{part}/{part}/{part}/{part}"
  files = [filled_file("{top}/page", 1)]
  fill_all_but(0)
  fill_all_but(volume().clusters_to_mirror(files))
  io.open_to_write("disk").write_at(volume().places[0].1 + catalog.cell_size, "eee")
  expect mirror_and_check(files, top) == 0
}

test "a file that differs in one byte is copied, wherever that is and however the file lies" {
  (size, seed) = (600_000, [7].get(each(0, 1)))
  Fs.files["disk"] = Recipe { clusters: 2400, file_sizes: [size, 9], scatter_seed: seed }.image()
  var file = copy volume().files[0]
  file.contents[each(0, 512, image.buffer_size, size - 1)] ^= 1
  mirror_and_check([file], none)
}

test "a source whose size has changed since it was counted isn't taken as unchanged" {
  Fs.files["disk"] = Recipe { clusters: 20, file_sizes: [4] }.image()
  file = io.open("disk")
  (bytes, extra) = (volume().files[0].contents + [u8(0)], each(-1, 0, 1))
  Fs.files["page"] = bytes[..4 + extra]
  var links = TableReader(file, image.read_header(file).layout)
  contents = Chain { first: volume().places[1].0, size: 4 }
  expect has_bytes(io.open("page"), file, edit links, contents) == (extra == 0)
}

test "a file isn't mirrored, and nor is a folder that has no file at any depth" {
  fill_all_but(5)
  (original, top) = (io.read("disk"), ["ddd", "absent"].get(each(0..3)))
  Fs.files["page"] = []
  expect mirror_source(image.open_to_write("disk"), "page", top) fails Refusal.not_folder

  io.make_folders(each("new", "new/drafts", "new/drafts/2027"))
  expect mirror_folder(top) fails Refusal.no_file
  expect io.read("disk") == original
}

test "a file of no bytes counts as a file, and the empty folders beside it are mirrored" {
  fill_all_but(5)
  io.make_folders("new/drafts")
  Fs.files["new/news/blank"] = []
  expect mirror_folder(none) == Summary { added: 1, removed: 60, free: 130 }
  expect volume().files == [
    File { name: "drafts", is_folder: true },
    File { name: "news", is_folder: true },
    File { name: "news/blank" },
  ]
}

test "a file and a folder can't take each other's place in a mirror" {
  fill_all_but(5)
  original = io.read("disk")
  Fs.files["new/dd"] = []
  expect mirror_folder("ddd") fails put.Refusal.is_folder("ddd/dd")
  expect mirror_folder(each("0", "0/a")) fails put.Refusal.is_file("0")
  Fs.files["new/0/a"] = []
  expect mirror_folder(none) fails put.Refusal.is_file("0")
  expect io.read("disk") == original
}
