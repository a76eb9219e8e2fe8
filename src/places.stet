// Reads a catalog from any place in it, so that an update can stop and resume there.

import io
import ./allocation { TableReader }
import ./catalog { Head, Record, cell_size, record_size }
import ./cursor { Place }
import ./damage { Damage }
import ./entries { Chain, Entry }
import ./header { Sector, sector_size }
import ./image
import ./layout { Layout }

pub fn start_of(catalog: Chain) -> Place { Place { cluster: catalog.first } }

// Returns the number, or fails if the volume has no such cluster. A cursor comes from the image, so
// it's trusted no more than a link.
pub fn cluster_in_volume(layout: Layout, number: Entry) -> Entry {
  if not layout.has_cluster(number) { fail Damage.broken_chain }
  number
}

// Returns where on the disk the cell at this place lies.
pub fn cell_offset(layout: Layout, place: Place) -> Size {
  if place.offset % cell_size != 0 { fail Damage.bad_record }
  layout.cluster_offset(cluster_in_volume(layout, place.cluster))
    + place.offset % layout.cluster_size
}

pub type CatalogReader {
  file: read io.File,
  links: TableReader,
  sector_at: Size? = none,
  sector: Sector = [0; sector_size],
}

pub fn CatalogReader.new(file: io.File, layout: Layout) -> CatalogReader {
  CatalogReader { file, links: TableReader(file, layout) }
}

// Returns the place that's this many bytes further on.
pub fn CatalogReader.skip(edit self, place: Place, bytes: Size) -> Place {
  layout = @links.layout
  offset = place.offset + bytes
  var cluster = place.cluster
  for _ in place.offset / layout.cluster_size..offset / layout.cluster_size {
    cluster = @links.entry(cluster_in_volume(layout, cluster))
  }

  Place { cluster, offset }
}

pub fn CatalogReader.cell(edit self, place: Place) -> [u8; cell_size] {
  at = cell_offset(@links.layout, place)
  start = at - at % sector_size
  if @sector_at != start {
    @sector_at = none
    image.read_into(@file, start, edit @sector)
    @sector_at = start
  }

  var cell = [u8(0); cell_size]
  cell.copy_from(@sector[at - start..][..cell_size])
  cell
}

// Returns a record's head, and the place of the next record.
pub fn CatalogReader.head(edit self, place: Place) -> (Head, Place) {
  head = Head.decode(@cell(place))
  (head, @skip(place, record_size(head.name_size)))
}

// Returns a record, and the place of the next.
pub fn CatalogReader.record(edit self, place: Place) -> (Record, Place) {
  head = Head.decode(@cell(place))
  var name = List<u8>(), next = @skip(place, cell_size)
  while name.size < head.name_size {
    name.extend(@cell(next).first_items(head.name_size - name.size))
    next = @skip(next, cell_size)
  }

  (Record { name, kind: head.kind, contents: head.contents }, next)
}
