// A slow, plain writer and reader of whole images. They're written from FORMAT.md, and call none of
// the program's code.
import crc
import random

pub data File { name: Text, contents: List<u8> = [], is_folder: Bool = false }

// Files of different names or sizes differ, and so do a file's clusters.
pub fn filled_file(name: Str, size: Int) -> File {
  var contents = List.filled(size, u8.wrap(size)), rng = random.new(u64(crc.crc32(u32(size), name)))
  for at in 0..size by 64 { contents[at] = u8(rng.below(256)) }
  File { name, contents }
}

// The folders that the new files need are made.
pub fn after_put(files: [File], new_files: [File]) -> List<File> {
  var batch = copy new_files
  for file in new_files {
    for at, byte in file.name.bytes {
      if byte == '/' {
        batch.push_unique(File { name: file.name[..at], is_folder: true })
      }
    }
  }

  var all = Map.of(files, file => (file.name, file))
  for file in batch.sorted_by(file => file.name[..]) { all[file.name] = file }
  all.values()
}

pub fn after_remove(files: [File], name: Str) -> List<File> {
  files.filter(file => not "{file.name}/".starts_with("{name}/"))
}

// The new files have their paths in the volume, so they begin with `top`, if there is one.
pub fn after_mirror(files: [File], new_files: [File], top: Str?) -> List<File> {
  names = Set.of(after_put([], new_files).map(file => file.name))
  prefix: Text = if top is some(folder) { "{folder}/" } else { "" }
  after_put(files, new_files)
    .filter(file => names.has(file.name) or not file.name.starts_with(prefix))
}

// What to build. The files take what's left once the catalog has its clusters, so late ones may be
// cut short. Free clusters are full of junk.
pub data Recipe {
  clusters: Int,
  file_sizes: List<Int>,
  // The size of each folder's own name. Each is inside the one before, and the files are dealt out
  // among the top and the folders.
  folders: List<Int> = [],
  cluster_size: Int = 512,
  retired: Int = 0,
  scatter_seed: Int? = none,  // without one, the clusters are used from the front
}

pub data Volume {
  cluster_size: Int,
  clusters: Int,
  width: Int,
  table_end: Int,
  files: List<File> = [],
  // The number and the offset of each cluster in use: the catalog's in order, and then each file's.
  places: List<(Int, Int)> = [],
}

pub fn Volume.free(self) -> Int { @clusters - @places.size }

pub fn Volume.clusters_to_put(self, new_files: [File]) -> Int {
  @clusters_to_list(after_put(@files, new_files)) + @clusters_to_hold(new_files)
}

// Those of the new and changed files, and what the catalog would gain from a record for each name.
pub fn Volume.clusters_to_mirror(self, new_files: [File]) -> Int {
  gained = @clusters_to_list(@files + after_put([], new_files)) - @clusters_to_list(@files)
  gained + @clusters_to_hold(new_files.filter(file => not @files.has(file)))
}

fn Volume.clusters_to_list(self, files: [File]) -> Int {
  files.sum(file => 16 + file.name.size.round_up(16)).ceil_div(@cluster_size)
}

fn Volume.clusters_to_hold(self, files: [File]) -> Int {
  files.sum(file => file.contents.size.ceil_div(@cluster_size))
}

fn width_of(clusters: Int) -> Int {
  [8, 12, 16, 32].first_where(bits => clusters + 2 <= 1 << bits) else panic("too many clusters")
}

// Returns the folders' paths, and then the files'.
fn Recipe.names(self) -> List<Text> {
  var names = List<Text>(), prefixes: List<Text> = [""]
  for depth, size in @folders {
    names.push(prefixes[depth] + "d".repeat(size))
    prefixes.push("{names[depth]}/")
  }

  // The names vary in size, so that some fill their last cell and some span two clusters.
  for index in 0..@file_sizes.size {
    names.push(prefixes[index % prefixes.size] + "{index}".pad_end(index * 15 % 41 + 1, 'n'))
  }

  names
}

pub fn Recipe.catalog_clusters(self) -> Int {
  @names().sum(name => 16 + name.size.round_up(16)).ceil_div(@cluster_size)
}

pub fn Recipe.image(self) -> List<u8> {
  width = width_of(@clusters)
  table_size = ((@retired + @clusters) * width).ceil_div(8).round_up(@cluster_size)
  var unused = List.filled_by(@clusters, index => @retired + @clusters + 1 - index)
  var rng = random.new(u64.wrap(@scatter_seed else 0))
  if @scatter_seed is not none { rng.shuffle(edit unused) }

  var image = List.filled(8192 + table_size, u8(0))
  image.grow_by(@clusters * @cluster_size, 0xee)

  catalog_clusters = @catalog_clusters()
  var records = List<u8>()
  for index, name in @names() {
    is_folder = index < @folders.size
    room = (unused.size - catalog_clusters) * @cluster_size
    size = if is_folder { 0 } else { min(@file_sizes[index - @folders.size], room) }
    var contents = List.filled(size, u8.wrap(index))
    for at in 0..size by 64 { contents[at] = u8(rng.below(256)) }
    records.put_le32(u32(@write_chain(edit image, edit unused, contents)))
    records.put_le16(u16(Int(is_folder)))
    records.put_le16(u16(name.size))
    records.put_le64(u64(size))
    records.extend(name)
    records.grow_to(records.size.round_up(16), 0)
  }

  var header = copy "CHAINVOL".bytes
  for field in [@cluster_size, table_size / @cluster_size, @retired, @clusters] {
    header.put_le32(u32(field))
  }

  header.put_le32(u32(@write_chain(edit image, edit unused, records)))
  header.put_le64(u64(records.size))
  header.grow_to(508, 0)
  header.put_le32(crc.crc32(0, header))
  for at in [0, 4096] { image[at..at + 512].copy_from(header) }
  image
}

// Returns the chain's first cluster.
fn Recipe.write_chain(self, edit image: List<u8>, edit unused: List<Int>, contents: [u8]) -> Int {
  width = width_of(@clusters)
  numbers = unused.split_off(unused.size - contents.size.ceil_div(@cluster_size)).reversed()
  for index, number in numbers {
    piece = contents[index * @cluster_size..].first_items(@cluster_size)
    at = image.size - (@retired + @clusters + 2 - number) * @cluster_size
    image[at..at + piece.size].copy_from(piece)

    bit = (number - 2) * width
    entry = u64(numbers.get(index + 1) else 1) << (bit % 8)
    image.store_le64(8192 + bit / 8, image.load_le64(8192 + bit / 8) | entry)
  }

  numbers.first() else 1
}

// A link is one of the table's 12 entries, or the first cluster of one of the 6 records.
pub type LinkIndex = Int where 0 <= it < 18
pub type LinkTarget = Int where 0 <= it < 16

// A small volume, with files of the same length and of different ones, in which these links have
// been overwritten.
pub fn with_stray_links(strays: [(LinkIndex, LinkTarget)]) -> List<u8> {
  var image = small_volume().image()
  offsets = link_offsets()
  for (link, target) in strays { image[offsets[link]] = u8(target) }
  image
}

fn small_volume() -> Recipe {
  Recipe { clusters: 12, file_sizes: [1000, 1000, 500, 500, 1500, 0], scatter_seed: 1 }
}

fn link_offsets() -> List<Int> {
  recipe = small_volume()
  var offsets = List.filled_by(recipe.clusters, index => 8192 + index)
  var at = parse(recipe.image()).places[0].1
  for name in recipe.names() {
    offsets.push(at)
    at += 16 + name.size.round_up(16)
  }

  offsets
}

// Returns each file in such an image, with what its chain leads to. That's none if the chain leaves
// the volume, or doesn't end where the file does.
pub fn follow_chains(image: [u8]) -> List<(Text, List<u8>?)> {
  (recipe, offsets) = (small_volume(), link_offsets())
  List.filled_by(recipe.file_sizes.size, index => {
    (name, size) = (recipe.names()[index], recipe.file_sizes[index])
    var contents = List<u8>(), number = Int(image[offsets[12 + index]])
    while contents.size < size and 2 <= number < 14 {
      contents.extend(image[8192 + (number - 1) * 512..][..min(512, size - contents.size)])
      number = image[offsets[number - 2]]
    }

    if contents.size == size and number == 1 { (name, some(contents)) } else { (name, none) }
  })
}

// Fails the test unless the image is sound, with no cluster lost or in two chains.
pub fn parse(image: [u8]) -> Volume {
  header = if crc.crc32(0, image[..508]) == image.load_le32(508) { image } else { image[4096..] }
  expect header.starts_with("CHAINVOL") and crc.crc32(0, header[..508]) == header.load_le32(508)

  (cluster_size, clusters) = (Int(header.load_le32(8)), Int(header.load_le32(20)))
  table_end = 8192 + Int(header.load_le32(12)) * cluster_size
  first_number = 2 + Int(header.load_le32(16))
  width = width_of(clusters)
  expect table_end + clusters * cluster_size <= image.size

  var links = List.filled_by((table_end - 8192) * 8 / width, index => {
    bit = index * width
    Int((image.load_le64(8192 + bit / 8) >> (bit % 8)) & ((u64(1) << width) - 1))
  })

  expect links.size >= first_number - 2 + clusters

  var reader = Reader {
    image,
    links,
    first_number,
    volume: Volume { cluster_size, clusters, width, table_end },
  }

  records = reader.take_chain(header.load_le32(24), Int(header.load_le64(28)))
  var at = 0
  while at < records.size {
    (kind, name_end) = (records.load_le16(at + 4), at + 16 + records.load_le16(at + 6))
    name = records[at + 16..name_end].utf8() else panic("the tests' names are text")
    contents = reader.take_chain(records.load_le32(at), Int(records.load_le64(at + 8)))
    at = name_end.round_up(16)
    expect kind <= 1 and records[name_end..at].all(byte => byte == 0)
    reader.volume.files.push(File { name, contents, is_folder: kind == 1 })
  }

  expect reader.links.all(entry => entry == 0)
  reader.volume
}

type Reader { image: [u8], links: List<Int>, first_number: Int, volume: Volume }

// Clears each entry that it follows.
fn Reader.take_chain(edit self, first: Int, size: Int) -> List<u8> {
  var contents = List<u8>(), number = first
  while contents.size < size {
    expect @first_number <= number < @first_number + @volume.clusters
    at = @volume.table_end + (number - @first_number) * @volume.cluster_size
    @volume.places.push((number, at))
    contents.extend(@image[at..at + min(@volume.cluster_size, size - contents.size)])
    number = replace(edit @links[number - 2], 0)
  }

  expect number == 1
  contents
}
