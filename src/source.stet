// Reads what create and put copy in: its items, the names that they will have, and their bytes.

import file_details
import io
import system
import ./catalog { Name, max_name_size }
import ./tree

pub type Item = folder | file(path: Path, size: Int)

pub type Refusal = special_file(Text) | long_name(Text) | holds_image | not_folder | no_file

pub Refusal is Shown {
  fn text(self) -> LogLine {
    match self {
      :special_file(name) => "{name} is neither a plain file nor a folder"
      :long_name(name) => "the path {name} is longer than {max_name_size} bytes"
      :holds_image => "the source is the image, or holds it"
      :not_folder => "the source is a file, and only a folder can be mirrored"
      :no_file => "the source has no file in it, so it isn't mirrored"
    }
  }
}

pub fn Item.new(entry: io.WalkEntry) -> Item {
  match entry.stat.kind {
    :file => :file(entry.path, entry.stat.size)
    :folder => :folder
    else => fail Refusal.special_file(entry.name)
  }
}

pub fn checked_name(name: Str) -> Name {
  Name.of(system.raw_name_bytes(name)) else fail Refusal.long_name(name)
}

// Returns the folders that `as_name` needs, and then the rest in the order that create gives them.
pub fn gather(
  source: Path,
  as_name: Str?,
  image: io.Stat,
  is_mirror: Bool = false,
) -> Map<Name, Item> {
  claim never uses files except [files.read]
  claim if succeeds and is_mirror { has_file(result) }

  stat = io.stat(source) else fail io.error(source, :missing)
  if stat.kind is not :folder {
    // As in create, a link is only followed if it's the folder to copy from.
    if stat.kind is not :file or file_details.metadata(source, follow: false)?.kind == :link {
      fail Refusal.special_file(source.display())
    }

    if is_mirror { fail Refusal.not_folder }

    own_name = source.name() else panic("a file's path ends in its name")
    name: Text = as_name else system.decode_file_name(own_name.bytes)
    var items = folders_above(checked_name(name))
    items[checked_name(name)] = item_of(io.WalkEntry { name, path: source, stat }, image)
    return items
  }

  var items = Map<Name, Item>(), prefix = ""
  if as_name is some(top) {
    items = folders_above(checked_name(top))
    items[checked_name(top)] = :folder
    prefix = "{top}/"
  }

  for entry in tree.list(source) {
    items[checked_name(prefix + entry.name)] = item_of(entry, image)
  }

  if is_mirror and not has_file(items) { fail Refusal.no_file }
  items
}

pub fn has_file(items: Map<Name, Item>) -> Bool { items.any((_, item) => item is :file(..)) }

fn folders_above(name: Name) -> Map<Name, Item> {
  var folders = Map<Name, Item>()
  for at, byte in name {
    if byte == '/' { folders[copy name[..at]] = :folder }
  }

  folders
}

fn item_of(entry: io.WalkEntry, image: io.Stat) -> Item {
  // This finds the image under any of its names.
  if entry.stat.is_same_file(image) { fail Refusal.holds_image }
  Item(entry)
}

// Calls `visit` with the offset and the bytes of each chunk of a file, and fails unless it has the
// size that was listed. This is how create reads, so it misses a rewrite at the same size.
pub fn read_checking_size<E>(path: Path, size: Int, visit: fn(Size, [u8]) fails E) {
  read_chunks(io.open(path), size, visit)
}

// This is how put reads. It also fails if the file is modified meanwhile, even at the same size.
pub fn read_checking_size_and_time<E>(path: Path, size: Int, visit: fn(Size, [u8]) fails E) {
  file = io.open(path)
  file.fail_if_changed(() => read_chunks(file, size, visit))
}

fn read_chunks<E>(file: io.File, size: Int, visit: fn(Size, [u8]) fails E) {
  var done = 0
  file.read_with(chunk => {
    if chunk.size > size - done { fail file.error(:changed) }
    visit(done, chunk)
    done += chunk.size
  })

  if done < size { fail file.error(:changed) }
}
