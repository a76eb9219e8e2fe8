// The catalog, which is a chain that has a record for each file and folder. A record is a head of
// one cell, and then a name that's padded to whole cells, so a head never spans two clusters.

import io
import ./allocation { TableReader }
import ./damage { Damage }
import ./entries { Chain, Entry }
import ./header { Header }
import ./image

const cell_size = 16
pub const max_name_size = 65_535

pub type Kind = file | folder

// A path from the top of the volume, such as images/logo.png.
pub type Name = List<u8> where 1 <= it.size <= max_name_size

pub data Record { name: Name, kind: Kind, contents: Chain }

pub fn record_size(name_size: Size) -> Size { cell_size + name_size.round_up(cell_size) }

pub fn Record.encode(self) -> List<u8> {
  var bytes = List.filled(record_size(@name.size), u8(0))
  bytes.store_le32(0, u32(@contents.first))
  bytes.store_le16(4, u16(Int(@kind)))
  bytes.store_le16(6, u16(@name.size))
  bytes.store_le64(8, u64(@contents.size))
  bytes[cell_size..cell_size + @name.size].copy_from(@name)
  bytes
}

data Head { kind: Kind, name_size: Size, contents: Chain }

fn Head.decode(cell: [u8]) -> Head {
  require cell.size == cell_size

  kind = Kind.all.get(cell.load_le16(4)) else fail Damage.bad_record
  name_size = cell.load_le16(6)
  size = Size.of(cell.load_le64(8)) else fail Damage.bad_record
  if name_size == 0 { fail Damage.bad_record }
  Head { kind, name_size, contents: Chain { first: cell.load_le32(0), size } }
}

pub fn each_record<E>(file: io.File, header: Header, visit: fn(Record) fails E) {
  var open_head: Head? = none
  var name = List<u8>()
  each_cluster(file, header, (_, cells) => {
    for cell in cells.chunks(cell_size) {
      head = open_head else {
        open_head = Head.decode(cell)
        continue
      }

      name.extend(cell.first_items(head.name_size - name.size))
      if name.size == head.name_size {
        visit(Record { name: replace(edit name, []), kind: head.kind, contents: head.contents })
        open_head = none
      }
    }
  })

  if open_head is not none { fail Damage.bad_record }
}

// Passes each record's first cluster through `relink`, and calls `visit` with the number and the
// new cells of each cluster of the catalog that this changes. It writes nothing.
pub fn each_relinked_cluster<E>(
  file: io.File,
  header: Header,
  relink: fn(Entry) -> Entry fails E,
  visit: fn(Entry, [u8]) fails E,
) {
  var head_at = 0  // from the start of the current cluster
  each_cluster(file, header, (number, cells) => {
    var relinked = copy cells
    while head_at < cells.size {
      head = Head.decode(cells[head_at..head_at + cell_size])
      relinked.store_le32(head_at, u32(relink(head.contents.first)))
      head_at += record_size(head.name_size)
    }

    head_at -= cells.size
    if relinked != cells { visit(number, relinked) }
  })
}

// Calls `visit` with the number of each of the catalog's clusters, and the cells that it holds.
fn each_cluster<E>(file: io.File, header: Header, visit: fn(Entry, [u8]) fails E) {
  if header.catalog.size % cell_size != 0 { fail Damage.bad_record }

  layout = header.layout
  var links = TableReader(file, layout), buffer = List.filled(layout.cluster_size, u8(0))
  links.each_run(header.catalog, layout.cluster_size, (number, size) => {
    image.read_into(file, layout.cluster_offset(number), edit buffer[..size])
    visit(number, buffer[..size])
  })
}
