import system { FakeDisk }
import ./image
import ./model { File, Recipe, filled_file }
import ./on_disk { grow_disk, refused_size, volume }

with Fs, Disk, FileInfo, FileControl = FakeDisk.new()

fn put_folder() -> Summary { put_source(image.open_to_write("disk"), "new", none) }

// Checks a put against the plain reader, which also finds any cluster that's lost. If there are too
// few, it has to be refused, and to fit once the volume has grown as it says.
fn put_and_check(files: [File]) {
  io.remove_tree("new")
  io.make_folders("new")
  for file in files { Fs.files["new/{file.name}"] = file.contents }

  (original, was, resizes) = (io.read("disk"), volume(), Disk.resize.calls.size)
  expected = model.after_put(was.files, files)
  lacking = was.clusters_to_put(files) - was.free()
  if lacking > 0 {
    size = refused_size(lacking, put_folder)
    expect io.read("disk") == original and Disk.resize.calls.size == resizes
    grow_disk(size)
  }

  (size, later_resizes) = (io.read("disk").size, Disk.resize.calls.size)
  summary = put_folder()
  now = volume()
  expect now.files == expected
  replaced = files.count(file => was.files.any(other => other.name == file.name))
  expect summary == Summary { added: files.size - replaced, replaced, free: now.free() }
  expect io.read("disk").size == size and Disk.resize.calls.size == later_resizes
}

type Batches = List<List<(u8, u16)>> where it.size <= 4

test "any files can be put in any volume, if it has the clusters" (
  spare: u8,
  sizes: List<u16>,
  seed: u8?,
  batches: Batches,
) {
  var recipe = Recipe {
    clusters: 1,
    file_sizes: sizes.map(size => Int(size) % 3000),
    folders: [3],
    scatter_seed: seed.map(number => Int(number)),
  }

  recipe.clusters = recipe.catalog_clusters() + sizes.size * 2 + spare
  Fs.files["disk"] = recipe.image()
  for batch in batches {
    old_names = volume().files.filter(file => not file.is_folder).map(file => file.name)
    var files = Map<Text, File>()
    for (choice, size) in batch {
      name: Text =
        old_names.get(Int(choice) - 5) else "{["", "ddd/", "a/b/", "a."][choice % 4]}f{choice}"
      files[name] = filled_file(name, Int(size) % 3000)
    }

    put_and_check(files.values())
  }
}

test "the last free cluster is enough, however scattered they are, and one fewer isn't" {
  (clusters, retired, cluster_size) =
    each((250, 4, 512), (2900, 1100, 512), (4200, 0, 512), (300, 0, 4096))
  sizes = List.filled(40, clusters * cluster_size / 80)
  Fs.files["disk"] = Recipe {
    clusters,
    retired,
    cluster_size,
    file_sizes: sizes,
    folders: [3],
    scatter_seed: 1,
  }.image()

  var files =
    [filled_file("0", 700), filled_file("ddd/large", 0), filled_file("empty", 0)].map(file => file)
  room = (volume().free() - volume().clusters_to_put(files)) * cluster_size
  excess = each(0, 1)
  files[1] = filled_file("ddd/large", room + excess)
  put_and_check(files)
  expect (volume().clusters == clusters) == (excess == 0)
}

test "a 32-bit table and a catalog that's larger than a buffer are updated" {
  var recipe = Recipe { clusters: 65_535, file_sizes: List.filled(10, 600), folders: [65_000] }
  Fs.files["disk"] = recipe.image()
  put_and_check([filled_file("0", 300_000), filled_file("z", 1)])
}

test "an empty volume takes an empty folder, and then files" {
  Fs.files["disk"] = Recipe { clusters: 2, file_sizes: [] }.image()
  put_and_check([])
  put_and_check([filled_file("a", 512)])
  expect volume().free() == 0
}

test "a file and a folder can't take each other's place" {
  original = Recipe { clusters: 20, file_sizes: [1, 1], folders: [3] }.image()
  Fs.files["disk"] = original
  Fs.files["new/ddd"] = []
  file = image.open_to_write("disk")
  expect put_source(file, "new", none) fails Refusal.is_folder("ddd")
  expect put_source(file, "new/ddd", none) fails Refusal.is_folder("ddd")
  expect put_source(file, "new", each("0", "0/a")) fails Refusal.is_file("0")
  expect put_source(file, "new/ddd", "0/a/b") fails Refusal.is_file("0")
  expect io.read("disk") == original
}

test "a source whose size has changed since it was counted isn't copied" {
  Fs.files["disk"] = Recipe { clusters: 20, file_sizes: [] }.image()
  Fs.files["page"] = "four".bytes
  file = image.open_to_write("disk")
  var filler = Filler(file, image.read_header(file).layout)
  expect copy_in("page", each(0, 3, 5), edit filler) fails io.Error { reason: :changed, .. }
}

test "the size that's named is enough where entries must widen, or the image is large already" {
  clusters = each(250, 254, 4094)
  Fs.files["disk"] = Recipe { clusters, file_sizes: [clusters * 512], scatter_seed: 1 }.image()
    + List.filled(each(0, 600, 100_000), u8(0xee))
  put_and_check([filled_file("a", each(0, 5000))])
}

test "no size is named if the format has too few numbers" {
  Fs.files["disk"] = Recipe { clusters: 20, file_sizes: [] }.image()
  file = io.open("disk")
  expect size_that_adds(file, image.read_header(file), each((1 << 32) - 21, 1 << 54)) is none
}
