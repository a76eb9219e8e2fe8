// Puts a folder, and removes what it lacks, in one update. This decides what a mirror has to do,
// and append.stet writes it.

import io
import ./allocation { TableReader }
import ./append { Append }
import ./catalog { Name, is_within, record_size }
import ./entries { Chain }
import ./header { Header }
import ./image
import ./put { Batch, check_room }
import ./source { Item, checked_name, gather_folder, stat_of_source }
import ./update { Summary }

pub type Refusal = not_folder | no_file

pub Refusal is Shown {
  fn text(self) -> LogLine {
    match self {
      :not_folder => "the source is a file, and only a folder can be mirrored"
      :no_file => "the source has no file in it, so it isn't mirrored"
    }
  }
}

// What the place that's mirrored has, and the source lacks.
data Dropped { files: Size = 0, record_bytes: Size = 0 }

pub fn mirror_source(file: io.File, source: Path, as_name: Str?) -> Summary {
  // It can't resize the image, or make a file outside it.
  claim never uses files except [files.read, io.File.write_at, io.File.sync, Disk.reserve]

  // It only starts the update that removes names if it has found a file in the source.
  claim before update.carry_out_after { last gather_mirrored returned items and has_file(items) }

  (header, free) = update.ready_volume(file)
  batch = Batch(file, header, gather_mirrored(source, as_name, file.stat()))
  top: Name? = if as_name is some(name) { checked_name(name) } else { none }
  dropped = Dropped(file, header, batch, top)
  if is_plain_put(header, batch, dropped, free) { return batch.put(file, header, free) }

  append = Append { file, header, batch, unchanged: unchanged_files(file, header, batch) }
  check_room(file, header, append.clusters_needed(), free)
  (first_step, start) = append.write(top)

  catalog = Chain { ..header.catalog, size: batch.catalog_size - dropped.record_bytes }
  finished = Header { ..header, catalog }
  update.carry_out_after(file, finished, first_step, start)
  Summary { ..batch.summary(update.count_free(file, finished)), removed: dropped.files }
}

// Refuses a source that can't be mirrored.
fn gather_mirrored(source: Path, as_name: Str?, image_stat: io.Stat) -> Map<Name, Item> {
  claim never uses files except [files.read]
  claim if succeeds { has_file(result) }

  if stat_of_source(source).kind is not :folder { fail Refusal.not_folder }
  items = gather_folder(source, as_name, image_stat)
  if not has_file(items) { fail Refusal.no_file }
  items
}

fn has_file(items: Map<Name, Item>) -> Bool { items.any((_, item) => item is :file(..)) }

// A put can't remove a name, but takes fewer steps if it has the room. With no catalog to append
// to, it needs no more room than a mirror would.
fn is_plain_put(header: Header, batch: Batch, dropped: Dropped, free: Size) -> Bool {
  has_room = batch.clusters_to_put(header.layout.cluster_size) <= free
  dropped.record_bytes == 0 and (has_room or header.catalog.size == 0)
}

fn Dropped.new(file: io.File, header: Header, batch: Batch, top: Name?) -> Dropped {
  var dropped = Dropped {}
  catalog.each_record(file, header, record => {
    if batch.items.has(record.name) or not is_within(record.name, top) { return }
    if record.kind is :file { dropped.files += 1 }
    dropped.record_bytes += record_size(record.name.size)
  })

  dropped
}

// Returns the contents of each file that has its source's bytes already.
fn unchanged_files(file: io.File, header: Header, batch: Batch) -> Map<Name, Chain> {
  var unchanged = Map<Name, Chain>(), links = TableReader(file, header.layout)
  catalog.each_record(file, header, record => {
    some(:file(path, size)) = batch.items.get(record.name) else return
    if size == record.contents.size
        and has_bytes(io.open(path), file, edit links, record.contents) {
      unchanged[record.name] = record.contents
    }
  })

  unchanged
}

fn has_bytes(source: io.File, file: io.File, edit links: TableReader, contents: Chain) -> Bool {
  layout = links.layout
  source.fail_if_changed(() => {
    var is_same = source.size() == contents.size, compared = 0
    links.each_run(contents, image.buffer_size, (first, size) => {
      is_same = is_same
        and source.read_exact(compared, size) == file.read_exact(layout.cluster_offset(first), size)
      compared += size
    })

    is_same
  })
}
