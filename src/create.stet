// Makes a new volume, and fills it from a folder: the catalog first, and then each file in one run.

import io
import ./allocation { build_page, page_entries, page_offset }
import ./catalog { Name, Record, record_size }
import ./entries { Chain, end_of_chain, free, no_chain }
import ./header { Header }
import ./image
import ./layout { ClusterSize, Count, Layout, largest }
import ./source { Item, checked_name, read_checking_size }
import ./tree

pub type Refusal = too_small | does_not_fit

pub Refusal is Shown {
  fn text(self) -> LogLine {
    match self {
      :too_small => "that size has no room for a header, a table and a cluster"
      :does_not_fit => "the files don't fit in a volume of that size"
    }
  }
}

// One of the source's items, and the record that says where it goes.
data Placed { item: Item, record: Record }

// Never replaces a file, and leaves none behind if it fails.
pub fn create_volume(path: Path, disk_size: Size, cluster_size: ClusterSize, source: Path?) {
  layout = largest(disk_size, cluster_size) else fail Refusal.too_small
  found = if source is some(folder) { tree.list(folder) } else { List<io.WalkEntry>() }
  catalog_size = found.sum(entry => record_size(checked_name(entry.name).size))
  var allocator = Allocator { layout }, placed = List<Placed>()
  header = Header { layout, catalog: allocator.allocate(catalog_size) }
  for entry in take found {
    placed.push(allocator.place(checked_name(entry.name), Item(entry)))
  }

  file = io.create_new(path, replacing: none)
  {
    file.lock()
    file.resize(disk_size)
    allocator.write_table(file)
    file.write_at(layout.slot_offset(0), placed.flat_map(one => one.record.encode()))
    for one in placed { one.write_bytes(file, layout) }

    // The header comes last, so that half a volume is never taken for a whole one.
    file.sync()
    image.write_header(file, header)
    io.sync_parent(path)
  } catch e {
    io.remove(path)
    fail e
  }
}

fn Placed.write_bytes(self, file: io.File, layout: Layout) {
  :file(path, size) = @item else return
  if size == 0 { return }

  start = layout.cluster_offset(@record.contents.first)
  read_checking_size(path, size, (at, chunk) => file.write_at(start + at, chunk))
}

// Hands out a new volume's slots in order.
type Allocator { layout: Layout, used: Count = 0, last_slots: Set<Int> = Set() }

fn Allocator.place(edit self, take name: Name, take item: Item) -> Placed {
  record = match item {
    :folder => Record { name, kind: :folder, contents: no_chain }
    :file(_, size) => Record { name, kind: :file, contents: @allocate(size) }
  }

  Placed { item, record }
}

fn Allocator.allocate(edit self, size: Int) -> Chain {
  if size == 0 { return Chain { first: end_of_chain, size } }

  needed = size.ceil_div(@layout.cluster_size)
  if needed > @layout.cluster_count - @used { fail Refusal.does_not_fit }
  first = @layout.first_number() + @used
  @used += needed
  @last_slots.add(@used - 1)
  Chain { first, size }
}

// Leaves out the pages that are all free, since a new image reads as zeros.
fn Allocator.write_table(self, file: io.File) {
  for page in 0..@used.ceil_div(page_entries) {
    packed = build_page(@layout, page, slot => {
      if slot >= @used { return free }
      if @last_slots.has(slot) { end_of_chain } else { @layout.first_number() + slot + 1 }
    })

    file.write_at(page_offset(@layout, page), packed)
  }
}
