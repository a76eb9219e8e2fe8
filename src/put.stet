// Copies a file or a folder in. The files and a whole new catalog are written into free clusters,
// and only then does an update link them, and free what they replace.

import io
import system
import ./catalog { Name, Record, record_size }
import ./cursor { Cursor }
import ./damage { Damage }
import ./entries { Chain, no_chain }
import ./filler { Filler, reserve_lowest_free }
import ./header { Header }
import ./layout { ClusterSize }
import ./report { clusters_text }
import ./source { Item, gather, read_checking_size_and_time }
import ./survey { size_that_adds }
import ./update { Summary }

pub type Refusal = is_folder(Text) | is_file(Text) | no_room(lacking: Int, disk_size: Size?)

pub Refusal is Shown {
  fn text(self) -> LogLine {
    match self {
      :is_folder(name) => "{name} is a folder in the volume, so a file can't be put there"
      :is_file(name) => "{name} is a file in the volume, so a folder can't be put there"
      :no_room(lacking, disk_size) => {
        shortfall = system.unquoted_line(clusters_text(lacking))
        match disk_size {
          some(size) =>
            "the volume lacks {shortfall} for this, so first run grow with --size {size}"
          none => "the volume lacks {shortfall} for this, and can't grow that large"
        }
      }
    }
  }
}

// What's to be put, and how it meets the catalog.
pub data Batch {
  items: Map<Name, Item>,
  existing: Set<Name>,  // the items' names that the catalog has already, in its order
  catalog_size: Int,    // with the new names
  file_clusters: Int,
}

pub fn put_source(file: io.File, source: Path, as_name: Str?) -> Summary {
  // It can't resize the image, or make a file outside it.
  claim never uses files except [files.read, io.File.write_at, io.File.sync, Disk.reserve]

  (header, free) = update.ready_volume(file)
  Batch(file, header, gather(source, as_name, file.stat())).put(file, header, free)
}

// How many free clusters a put needs.
pub fn Batch.clusters_to_put(self, cluster_size: ClusterSize) -> Int {
  @catalog_size.ceil_div(cluster_size) + @file_clusters
}

pub fn Batch.put(self, file: io.File, header: Header, free: Size) -> Summary {
  needed = @clusters_to_put(header.layout.cluster_size)
  check_room(file, header, needed, free)
  reserve_lowest_free(file, header.layout, needed)
  finished = Header { ..header, catalog: @write(file, header, needed - @file_clusters) }
  update.carry_out(file, finished, Cursor {
    old_catalog: header.catalog,
    chain: finished.catalog,
    progress: :plain(:link_catalog),
  })

  @summary(update.count_free(file, finished))
}

pub fn check_room(file: io.File, header: Header, needed: Int, free: Size) {
  if needed > free {
    fail Refusal.no_room(needed - free, size_that_adds(file, header, needed - free))
  }
}

pub fn Batch.summary(self, free: Size) -> Summary {
  files = @items.count((_, item) => item is :file(..))
  replaced = @items.count((name, item) => item is :file(..) and @existing.has(name))
  Summary { added: files - replaced, replaced, free }
}

pub fn Batch.new(file: io.File, header: Header, take items: Map<Name, Item>) -> Batch {
  var existing = Set<Name>()
  catalog.each_record(file, header, record => {
    item = items.get(record.name) else return
    if existing.has(record.name) { fail Damage.bad_record }
    existing.add(record.name)
    match (record.kind, item) {
      (:folder, :file(..)) => fail Refusal.is_folder(system.decode_file_name(record.name))
      (:file, :folder) => fail Refusal.is_file(system.decode_file_name(record.name))
      else => {}
    }
  })

  var catalog_size = header.catalog.size, file_clusters = 0
  for name, item in items {
    if not existing.has(name) { catalog_size += record_size(name.size) }
    if item is :file(_, size) { file_clusters += size.ceil_div(header.layout.cluster_size) }
  }

  Batch { items, existing, catalog_size, file_clusters }
}

// Returns the new catalog. It takes the lowest free clusters, and the files follow in its order.
fn Batch.write(self, file: io.File, header: Header, catalog_clusters: Size) -> Chain {
  var records = Filler(file, header.layout), files = Filler(file, header.layout)
  files.skip(catalog_clusters)
  catalog.each_record(file, header, record => {
    contents = if @items.get(record.name) is some(:file(path, size)) {
      copy_in(path, size, edit files)
    } else {
      record.contents
    }

    records.add(Record { ..record, contents }.encode())
  })

  for name, item in @items {
    if not @existing.has(name) { records.add(write_item(name, item, edit files).encode()) }
  }

  records.finish()
}

// Copies in a file's bytes, and returns the item's record.
pub fn write_item(name: Name, item: Item, edit files: Filler) -> Record {
  match item {
    :folder => Record { name, kind: :folder, contents: no_chain }
    :file(path, size) => Record { name, kind: :file, contents: copy_in(path, size, edit files) }
  }
}

fn copy_in(path: Path, size: Int, edit filler: Filler) -> Chain {
  read_checking_size_and_time(path, size, (_, chunk) => filler.add(chunk))
  filler.finish()
}
