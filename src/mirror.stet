// Puts a folder, and removes what it lacks, in one update. So as to need little room, it writes
// only the new and changed files into free clusters, and appends the source's records to the
// catalog. The update then closes the catalog up in place.

import io
import ./allocation { TableReader }
import ./catalog { Name, Record, cell_size, is_within, record_size }
import ./damage { Damage }
import ./draft { Draft }
import ./entries { Chain }
import ./filler { Filler, reserve_lowest_free }
import ./header { Cursor, Header, Mirror, Place, sector_size }
import ./image
import ./places { CatalogReader, cell_offset, start_of }
import ./put { Batch, check_room, write_item }
import ./source { checked_name, gather, has_file }
import ./update { Summary }

// What the place that's mirrored has, and the source lacks.
data Dropped { files: Size = 0, record_bytes: Size = 0 }

pub fn mirror_source(file: io.File, source: Path, as_name: Str?) -> Summary {
  // It can't resize the image, or make a file outside it.
  claim never uses files except [files.read, io.File.write_at, io.File.sync, Disk.reserve]

  // It only starts the update that removes names if it has found a file in the source.
  claim before update.carry_out_after { last gather returned items and has_file(items) }

  (header, free) = update.ready_volume(file)
  batch = Batch(file, header, gather(source, as_name, file.stat(), is_mirror: true))
  top: Name? = if as_name is some(name) { checked_name(name) } else { none }
  dropped = Dropped(file, header, batch, top)
  (was, cluster_size) = (header.catalog, header.layout.cluster_size)

  // A put takes fewer steps, if it has the room. With no catalog to append to, it needs no more.
  if dropped.record_bytes == 0 and (batch.clusters_to_put(cluster_size) <= free or was.size == 0) {
    return batch.put(file, header, free)
  }

  appended = batch.items.map((name, _) => record_size(name.size)).sum()
  extended = Chain { ..was, size: was.size + appended }
  kept = Chain { ..was, size: batch.catalog_size - dropped.record_bytes }
  catalog_gain = extended.size.ceil_div(cluster_size) - was.size.ceil_div(cluster_size)

  // The removed files make no room. Until the update is committed it can only be undone, so they
  // have to be whole.
  unchanged = unchanged_files(file, header, batch)
  not_copied = unchanged.map((_, contents) => contents.size.ceil_div(cluster_size)).sum()
  written = catalog_gain + batch.file_clusters - not_copied
  check_room(file, header, written, free)

  last_cell = CatalogReader(file, header.layout).skip(start_of(was), was.size - cell_size)
  top_at: Place? = match top {
    some(name) if batch.existing.has(name) => place_of(file, header, name)
    some(name) => appended_place_of(file, header, batch, last_cell, name)
    none => none
  }

  image.reserve(file, header.layout.cluster_offset(last_cell.cluster), cluster_size)
  reserve_lowest_free(file, header.layout, written)

  records = write_files(file, header, batch, unchanged, catalog_gain)
  (first_step, gained) = append_records(file, header, last_cell, records)
  finished = Header { ..header, catalog: kept }
  update.carry_out_after(file, finished, first_step, Cursor {
    phase: :link_catalog,
    old_catalog: extended,
    chain: gained,
    other: Place { offset: batch.catalog_size },
    mirror: Mirror { appended_at: was.size, top: top_at },
  })

  Summary { ..batch.summary(update.count_free(file, finished)), removed: dropped.files }
}

fn Dropped.new(file: io.File, header: Header, batch: Batch, top: Name?) -> Dropped {
  var dropped = Dropped {}
  catalog.each_record(file, header, record => {
    if batch.items.has(record.name) or not is_within(record.name, top) { return }
    if record.kind is :file { dropped.files += 1 }
    dropped.record_bytes += record_size(record.name.size)
  })

  dropped
}

// Returns the contents of each file that has its source's bytes already.
fn unchanged_files(file: io.File, header: Header, batch: Batch) -> Map<Name, Chain> {
  var unchanged = Map<Name, Chain>(), links = TableReader(file, header.layout)
  catalog.each_record(file, header, record => {
    some(:file(path, size)) = batch.items.get(record.name) else return
    if size == record.contents.size
        and has_bytes(io.open(path), file, edit links, record.contents) {
      unchanged[record.name] = record.contents
    }
  })

  unchanged
}

fn has_bytes(source: io.File, file: io.File, edit links: TableReader, contents: Chain) -> Bool {
  layout = links.layout
  source.fail_if_changed(() => {
    var is_same = source.size() == contents.size, compared = 0
    links.each_run(contents, image.buffer_size, (first, size) => {
      is_same = is_same
        and source.read_exact(compared, size) == file.read_exact(layout.cluster_offset(first), size)
      compared += size
    })

    is_same
  })
}

// Finds the record of a name that the catalog has.
fn place_of(file: io.File, header: Header, name: Name) -> Place {
  var records = CatalogReader(file, header.layout), place = start_of(header.catalog)
  while place.offset < header.catalog.size {
    (record, next) = records.record(place)
    if record.name == name { return place }
    place = next
  }

  fail Damage.bad_record
}

// Returns where a new name's record will be, once the clusters that the catalog gains are linked.
fn appended_place_of(
  file: io.File,
  header: Header,
  batch: Batch,
  last_cell: Place,
  name: Name,
) -> Place {
  var offset = header.catalog.size
  for other, _ in batch.items {
    if other == name { break }
    if not batch.existing.has(other) { offset += record_size(other.size) }
  }

  cluster_size = header.layout.cluster_size
  clusters_on = offset / cluster_size - last_cell.offset / cluster_size
  if clusters_on == 0 { return Place { ..last_cell, offset } }

  var filler = Filler(file, header.layout)
  filler.skip(clusters_on - 1)
  Place { cluster: filler.next_cluster(), offset }
}

// Returns the records to append: those of the new names, and then the rest in the catalog's order.
fn write_files(
  file: io.File,
  header: Header,
  batch: Batch,
  unchanged: Map<Name, Chain>,
  catalog_gain: Size,
) -> List<u8> {
  var records = List<u8>(), files = Filler(file, header.layout)
  files.skip(catalog_gain)
  for name, item in batch.items {
    if not batch.existing.has(name) { records.extend(write_item(name, item, edit files).encode()) }
  }

  for name in batch.existing {
    item = batch.items.get(name) else panic("each existing name is an item's")
    record = match unchanged.get(name) {
      some(contents) => Record { name, kind: :file, contents }
      none => write_item(name, item, edit files)
    }

    records.extend(record.encode())
  }

  records
}

// Fills the rest of the catalog's last cluster, and then the lowest free ones. Returns the step
// that joins them to the catalog, and the clusters that it gains.
fn append_records(
  file: io.File,
  header: Header,
  last_cell: Place,
  records: [u8],
) -> (Draft, Chain) {
  (layout, size) = (header.layout, header.catalog.size)
  end = cell_offset(layout, last_cell) + cell_size
  in_cluster = records.first_items(size.round_up(layout.cluster_size) - size)

  // A torn write to the catalog's last sector could spoil its records, so that's left to the step.
  in_sector = in_cluster.first_items(size.round_up(sector_size) - size)
  var step = Draft(file), filler = Filler(file, layout)
  if not in_sector.is_empty() { step.write(end, in_sector) }
  file.write_at(end + in_sector.size, in_cluster[in_sector.size..])

  filler.add(records[in_cluster.size..])
  gained = filler.finish()
  if gained.size > 0 { step.set_entry(layout, last_cell.cluster, gained.first) }
  (step, gained)
}
