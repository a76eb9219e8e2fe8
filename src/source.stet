// Reads what create and put copy in: its items, the names that they will have, and their bytes.

import file_details
import io
import system
import ./catalog { Name, max_name_size }
import ./tree

pub type Item = folder | file(path: Path, size: Int)

pub type Refusal = special_file(Text) | long_name(Text) | holds_image

pub Refusal is Shown {
  fn text(self) -> LogLine {
    match self {
      :special_file(name) => "{name} is neither a plain file nor a folder"
      :long_name(name) => "the path {name} is longer than {max_name_size} bytes"
      :holds_image => "the source is the image, or holds it"
    }
  }
}

pub fn Item.new(entry: io.WalkEntry) -> Item {
  match entry.stat.kind {
    :file => :file(entry.path, entry.stat.size)
    :folder => :folder
    else => fail Refusal.special_file(entry.name)
  }
}

pub fn checked_name(name: Str) -> Name {
  Name.of(system.raw_name_bytes(name)) else fail Refusal.long_name(name)
}

// Returns the folders that `as_name` needs, and then the rest in the order that create gives them.
pub fn gather(source: Path, as_name: Str?, image: io.Stat) -> Map<Name, Item> {
  claim never uses files except [files.read]

  stat = stat_of_source(source)
  if stat.kind is :folder { return gather_folder(source, as_name, image) }

  own_name = source.name() else panic("a file's path ends in its name")
  name: Text = as_name else system.decode_file_name(own_name.bytes)
  var items = folders_above(checked_name(name))
  items[checked_name(name)] = item_of(io.WalkEntry { name, path: source, stat }, image)
  items
}

// Fails unless the source is a folder or a plain file. As in create, a link is only followed if
// it's the folder to copy from.
pub fn stat_of_source(source: Path) -> io.Stat {
  stat = io.stat(source) else fail io.error(source, :missing)
  if stat.kind is :folder { return stat }
  if stat.kind is not :file or file_details.metadata(source, follow: false)?.kind == :link {
    fail Refusal.special_file(source.display())
  }

  stat
}

// What `gather` returns for a source that's a folder.
pub fn gather_folder(source: Path, as_name: Str?, image: io.Stat) -> Map<Name, Item> {
  var items = Map<Name, Item>(), prefix = ""
  if as_name is some(top) {
    items = folders_above(checked_name(top))
    items[checked_name(top)] = :folder
    prefix = "{top}/"
  }

  for entry in tree.list(source) {
    items[checked_name(prefix + entry.name)] = item_of(entry, image)
  }

  items
}

fn folders_above(name: Name) -> Map<Name, Item> {
  var folders = Map<Name, Item>()
  for at, byte in name {
    if byte == '/' { folders[copy name[..at]] = :folder }
  }

  folders
}

fn item_of(entry: io.WalkEntry, image: io.Stat) -> Item {
  // This finds the image under any of its names.
  if entry.stat.is_same_file(image) { fail Refusal.holds_image }
  Item(entry)
}

// Calls `visit` with the offset and the bytes of each chunk of a file, and fails unless it has the
// size that was listed. This is how create reads, so it misses a rewrite at the same size.
pub fn read_checking_size<E>(path: Path, size: Int, visit: fn(Size, [u8]) fails E) {
  read_chunks(io.open(path), size, visit)
}

// This is how put reads. It also fails if the file is modified meanwhile, even at the same size.
pub fn read_checking_size_and_time<E>(path: Path, size: Int, visit: fn(Size, [u8]) fails E) {
  file = io.open(path)
  file.fail_if_changed(() => read_chunks(file, size, visit))
}

fn read_chunks<E>(file: io.File, size: Int, visit: fn(Size, [u8]) fails E) {
  var done = 0
  file.read_with(chunk => {
    if chunk.size > size - done { fail file.error(:changed) }
    visit(done, chunk)
    done += chunk.size
  })

  if done < size { fail file.error(:changed) }
}
