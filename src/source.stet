// Finds what a put will copy in, and the names that it will have in the volume.

import file_details
import io
import system
import ./catalog { Name }
import ./create { checked_name, kind_of }
import ./tree

pub type Item = folder | file(path: Path, size: Int)

pub type Refusal = holds_image | not_folder | no_file

pub Refusal is Shown {
  fn text(self) -> LogLine {
    match self {
      :holds_image => "the source is the image, or holds it"
      :not_folder => "the source is a file, and only a folder can be mirrored"
      :no_file => "the source has no file in it, so it isn't mirrored"
    }
  }
}

// Returns the folders that `as_name` needs, and then the rest in the order that create gives them.
pub fn gather(
  source: Path,
  as_name: Str?,
  image: io.Stat,
  is_mirror: Bool = false,
) -> Map<Name, Item> {
  claim never uses files except [files.read]
  claim if succeeds and is_mirror { has_file(result) }

  stat = io.stat(source) else fail io.error(source, :missing)
  if stat.kind is not :folder {
    // As in create, a link is only followed if it's the folder to copy from.
    if stat.kind is not :file or file_details.metadata(source, follow: false)?.kind == :link {
      fail create.Refusal.special_file(source.display())
    }

    if is_mirror { fail Refusal.not_folder }

    own_name = source.name() else panic("a file's path ends in its name")
    name: Text = as_name else system.decode_file_name(own_name.bytes)
    var items = folders_above(checked_name(name))
    items[checked_name(name)] = item_of(io.WalkEntry { name, path: source, stat }, image)
    return items
  }

  var items = Map<Name, Item>(), prefix = ""
  if as_name is some(top) {
    items = folders_above(checked_name(top))
    items[checked_name(top)] = :folder
    prefix = "{top}/"
  }

  for entry in tree.list(source) {
    items[checked_name(prefix + entry.name)] = item_of(entry, image)
  }

  if is_mirror and not has_file(items) { fail Refusal.no_file }
  items
}

pub fn has_file(items: Map<Name, Item>) -> Bool { items.any((_, item) => item is :file(..)) }

fn folders_above(name: Name) -> Map<Name, Item> {
  var folders = Map<Name, Item>()
  for at, byte in name {
    if byte == '/' { folders[copy name[..at]] = :folder }
  }

  folders
}

fn item_of(entry: io.WalkEntry, image: io.Stat) -> Item {
  // This finds the image under any of its names.
  if entry.stat.is_same_file(image) { fail Refusal.holds_image }
  if kind_of(entry) is :folder { :folder } else { :file(entry.path, entry.stat.size) }
}
