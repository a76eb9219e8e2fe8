import system { FakeDisk }
import ./image
import ./model { Recipe }
import ./on_disk { files_on_disk, volume }

with Fs, Disk, FileInfo, FileControl = FakeDisk.new()

// Checks a removal against the plain reader, which also finds any cluster that's lost.
fn remove_and_check(name: Str) {
  original = io.read("disk")
  was = model.parse(original)
  summary = remove_name(image.open_to_write("disk"), name)

  now = volume()
  expect now.files == model.after_remove(was.files, name)
  expect summary == Summary {
    removed: was.files.count(file => not file.is_folder)
      - now.files.count(file => not file.is_folder),
    free: now.clusters - now.places.size,
  }

  expect io.read("disk").size == original.size and Disk.resize never called
}

type FolderSizes = List<u8> where it.size <= 3

test "any name can be removed from any volume, until none is left" (
  spare: u8,
  sizes: List<u16>,
  folders: FolderSizes,
  retired: u8,
  seed: u8?,
) {
  var recipe = Recipe {
    clusters: 1,
    file_sizes: sizes.map(size => Int(size) % 3000),
    folders: folders.map(size => 1 + Int(size) * 5),
    scatter_seed: seed.map(number => Int(number)),
  }

  recipe.clusters = recipe.catalog_clusters() + 1 + spare
  recipe.retired = if recipe.clusters > 254 { retired } else { 0 }
  Fs.files["disk"] = recipe.image()
  loop {
    files = files_on_disk()
    if files.is_empty() { break }
    remove_and_check(files[Int(retired) % files.size].name)
  }
}

test "a full volume's scattered folder is removed, and a catalog of many sectors closes up" {
  (clusters, cluster_size) = each((3000, 512), (4200, 512), (300, 4096))
  Fs.files["disk"] = Recipe {
    clusters,
    cluster_size,
    file_sizes: List.filled(150, 15_000),
    folders: [3],
    scatter_seed: 1,
  }.image()

  expect volume().places.size == clusters
  remove_and_check("ddd")
}

test "names as long as the format allows are moved and removed" {
  folder_size = 65_535 - "/1nnnnnnnnnnnnnnn".size
  Fs.files["disk"] = Recipe {
    clusters: 300,
    file_sizes: [700, 700, 700],
    folders: [folder_size],
    scatter_seed: 4,
  }.image()

  remove_and_check("0")
  remove_and_check("d".repeat(folder_size))
}

test "a name that isn't there is refused, even if another begins with it" {
  original = Recipe { clusters: 9, file_sizes: [1, 1], folders: [3] }.image()
  Fs.files["disk"] = original
  name = each("dd", "dddd", "ddd/1", "0/0", "1nnnnnnnnnnnnnnn", "d".repeat(70_000))
  expect remove_name(image.open_to_write("disk"), name) fails Refusal.missing(name)
  expect io.read("disk") == original
}
