// Makes a new volume, and fills it from a folder: the catalog first, and then each file in one run.

import io
import system
import ./allocation { build_page, page_entries, page_offset }
import ./catalog { Kind, Name, Record, max_name_size, record_size }
import ./entries { Chain, end_of_chain, free }
import ./header { Header }
import ./image
import ./layout { ClusterSize, Count, Layout, largest }
import ./tree

pub type Refusal = too_small | does_not_fit | special_file(Text) | long_name(Text)

pub Refusal is Shown {
  fn text(self) -> LogLine {
    match self {
      :too_small => "that size has no room for a header, a table and a cluster"
      :does_not_fit => "the files don't fit in a volume of that size"
      :special_file(name) => "{name} is neither a plain file nor a folder"
      :long_name(name) => "the path {name} is longer than {max_name_size} bytes"
    }
  }
}

// Never replaces a file, and leaves none behind if it fails.
pub fn create_volume(path: Path, disk_size: Size, cluster_size: ClusterSize, source: Path?) {
  layout = largest(disk_size, cluster_size) else fail Refusal.too_small
  found = if source is some(folder) { tree.list(folder) } else { List<io.WalkEntry>() }

  var allocator = Allocator { layout }
  names = found.map(entry => checked_name(entry.name))
  header = Header { layout, catalog: allocator.allocate(names.sum(name => record_size(name.size))) }
  var records = List<Record>()
  for index, entry in found {
    kind = kind_of(entry)
    contents = allocator.allocate(if kind is :file { entry.stat.size } else { 0 })
    records.push(Record { name: names[index], kind, contents })
  }

  file = io.create_new(path, replacing: none)
  {
    file.lock()
    file.resize(disk_size)
    allocator.write_table(file)
    file.write_at(layout.slot_offset(0), records.flat_map(record => record.encode()))
    for index, record in records {
      if record.contents.size > 0 { copy_in(found[index].path, file, layout, record.contents) }
    }

    // The header comes last, so that half a volume is never taken for a whole one.
    file.sync()
    image.write_header(file, header)
    io.sync_parent(path)
  } catch e {
    io.remove(path)
    fail e
  }
}

pub fn checked_name(name: Str) -> Name {
  Name.of(system.raw_name_bytes(name)) else fail Refusal.long_name(name)
}

pub fn kind_of(entry: io.WalkEntry) -> Kind {
  match entry.stat.kind {
    :file => :file
    :folder => :folder
    else => fail Refusal.special_file(entry.name)
  }
}

fn copy_in(path: Path, file: io.File, layout: Layout, run: Chain) {
  source = io.open(path)
  var copied = 0
  source.read_with(chunk => {
    if chunk.size > run.size - copied { fail source.error(:changed) }
    file.write_at(layout.cluster_offset(run.first) + copied, chunk)
    copied += chunk.size
  })

  if copied < run.size { fail source.error(:changed) }
}

// Hands out a new volume's slots in order.
type Allocator { layout: Layout, used: Count = 0, last_slots: Set<Int> = Set() }

fn Allocator.allocate(edit self, size: Int) -> Chain {
  if size == 0 { return Chain { first: end_of_chain, size } }

  needed = size.ceil_div(@layout.cluster_size)
  if needed > @layout.cluster_count - @used { fail Refusal.does_not_fit }
  first = @layout.first_number() + @used
  @used += needed
  @last_slots.add(@used - 1)
  Chain { first, size }
}

// Leaves out the pages that are all free, since a new image reads as zeros.
fn Allocator.write_table(self, file: io.File) {
  for page in 0..@used.ceil_div(page_entries) {
    packed = build_page(@layout, page, slot => {
      if slot >= @used { return free }
      if @last_slots.has(slot) { end_of_chain } else { @layout.first_number() + slot + 1 }
    })

    file.write_at(page_offset(@layout, page), packed)
  }
}
