// What a mirror writes before its update begins. So as to need little room, it copies only the new
// and changed files into free clusters, and appends the source's records to the catalog. The update
// then closes the catalog up in place.

import io
import ./catalog { Name, Record, cell_size, record_size }
import ./cursor { Cursor, Mirror, Place }
import ./damage { Damage }
import ./draft { Draft }
import ./entries { Chain }
import ./filler { Filler, reserve_lowest_free }
import ./header { Header, sector_size }
import ./image
import ./places { CatalogReader, cell_offset, start_of }
import ./put { Batch, write_item }

pub data Append {
  file: read io.File,
  header: Header,
  batch: read Batch,
  unchanged: Map<Name, Chain>,  // the contents of each file that has its source's bytes already
}

// The room that a mirror needs. The removed files make none: until the update is committed it can
// only be undone, so they have to be whole.
pub fn Append.clusters_needed(self) -> Int { @catalog_gain() + @clusters_to_copy() }

// How many clusters the catalog gains from a record for each of the source's names.
fn Append.catalog_gain(self) -> Int {
  (size, cluster_size) = (@header.catalog.size, @header.layout.cluster_size)
  (size + @records_size()).ceil_div(cluster_size) - size.ceil_div(cluster_size)
}

fn Append.records_size(self) -> Int { @batch.items.map((name, _) => record_size(name.size)).sum() }

fn Append.clusters_to_copy(self) -> Int {
  cluster_size = @header.layout.cluster_size
  @batch.file_clusters - @unchanged.map((_, contents) => contents.size.ceil_div(cluster_size)).sum()
}

// Writes the files and the records, which changes nothing that the volume shows. Returns the first
// step of the update that mirrors them in the folder `top`, and where its next step starts.
pub fn Append.write(self, top: Name?) -> (Draft, Cursor) {
  Header { layout, catalog, .. } = @header
  last_cell = CatalogReader(@file, layout).skip(start_of(catalog), catalog.size - cell_size)
  top_at: Place? = if top is some(name) { @place_of(name, last_cell) } else { none }

  image.reserve(@file, layout.cluster_offset(last_cell.cluster), layout.cluster_size)
  reserve_lowest_free(@file, layout, @clusters_needed())
  (first_step, gained) = append_records(@file, @header, last_cell, @write_files())
  mirror = Mirror { appended_at: catalog.size, top: top_at }
  start = Cursor {
    old_catalog: Chain { ..catalog, size: catalog.size + @records_size() },
    chain: gained,
    progress: :mirror(mirror, :link_catalog(new_names_end: @batch.catalog_size)),
  }

  (first_step, start)
}

// Returns where the first record with one of the source's names will be.
fn Append.place_of(self, name: Name, last_cell: Place) -> Place {
  if @batch.existing.has(name) { @old_place_of(name) } else { @new_place_of(name, last_cell) }
}

fn Append.old_place_of(self, name: Name) -> Place {
  var records = CatalogReader(@file, @header.layout), place = start_of(@header.catalog)
  while place.offset < @header.catalog.size {
    (record, next) = records.record(place)
    if record.name == name { return place }
    place = next
  }

  fail Damage.bad_record
}

// The place can only be read once the clusters that the catalog gains are linked.
fn Append.new_place_of(self, name: Name, last_cell: Place) -> Place {
  var offset = @header.catalog.size
  for other, _ in @batch.items {
    if other == name { break }
    if not @batch.existing.has(other) { offset += record_size(other.size) }
  }

  cluster_size = @header.layout.cluster_size
  clusters_on = offset / cluster_size - last_cell.offset / cluster_size
  if clusters_on == 0 { return Place { ..last_cell, offset } }

  var filler = Filler(@file, @header.layout)
  filler.skip(clusters_on - 1)
  Place { cluster: filler.next_cluster(), offset }
}

// Returns the records to append: those of the new names, and then the rest in the catalog's order.
fn Append.write_files(self) -> List<u8> {
  var records = List<u8>(), files = Filler(@file, @header.layout)
  files.skip(@catalog_gain())
  for name, item in @batch.items {
    if not @batch.existing.has(name) { records.extend(write_item(name, item, edit files).encode()) }
  }

  for name in @batch.existing {
    item = @batch.items.get(name) else panic("each existing name is an item's")
    record = match @unchanged.get(name) {
      some(contents) => Record { name, kind: :file, contents }
      none => write_item(name, item, edit files)
    }

    records.extend(record.encode())
  }

  records
}

// Fills the rest of the catalog's last cluster, and then the lowest free ones. Returns the step
// that joins them to the catalog, and the clusters that it gains.
fn append_records(
  file: io.File,
  header: Header,
  last_cell: Place,
  records: [u8],
) -> (Draft, Chain) {
  (layout, size) = (header.layout, header.catalog.size)
  end = cell_offset(layout, last_cell) + cell_size
  in_cluster = records.first_items(size.round_up(layout.cluster_size) - size)

  // A torn write to the catalog's last sector could spoil its records, so that's left to the step.
  in_sector = in_cluster.first_items(size.round_up(sector_size) - size)
  var step = Draft(file), filler = Filler(file, layout)
  if not in_sector.is_empty() { step.write(end, in_sector) }
  file.write_at(end + in_sector.size, in_cluster[in_sector.size..])

  filler.add(records[in_cluster.size..])
  gained = filler.finish()
  if gained.size > 0 { step.set_entry(layout, last_cell.cluster, gained.first) }
  (step, gained)
}
