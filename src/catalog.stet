// The catalog, which is a chain that has a record for each file and folder. A record is a head of
// one cell, and then a name that's padded to whole cells, so a head never spans two clusters.

import io
import ./allocation { TableReader }
import ./damage { Damage }
import ./entries { Chain, pair_at, quad_at }
import ./header { Header }
import ./image

pub const cell_size = 16
pub const max_name_size = 65_535

pub type Kind = file | folder

// A path from the top of the volume, such as images/logo.png.
pub type Name = List<u8> where 1 <= it.size <= max_name_size

pub data Record { name: Name, kind: Kind, contents: Chain }

// Whether `name` is `top`, or lies in the folder `top`.
pub fn is_at_or_below(name: [u8], top: [u8]) -> Bool {
  name.starts_with(top) and (name.size == top.size or name[top.size] == '/')
}

// The same, where none stands for the whole volume.
pub fn is_within(name: [u8], top: Name?) -> Bool {
  claim result == (top is none or top is some(folder) and is_path_in(name, folder))

  if top is some(folder) { is_at_or_below(name, folder) } else { true }
}

// For claims: news2.txt isn't in news.
pub spec fn is_path_in(name: [u8], folder: [u8]) -> Bool {
  name == folder or (folder + ['/']).is_prefix_of(name)
}

pub fn record_size(name_size: Size) -> Size { cell_size + name_size.round_up(cell_size) }

pub fn Record.encode(self) -> List<u8> {
  var bytes = List.filled(record_size(@name.size), u8(0))
  bytes.store_le32(0, u32(@contents.first))
  bytes.store_le16(4, u16(Int(@kind)))
  bytes.store_le16(6, u16(@name.size))
  bytes.store_le64(8, u64(@contents.size))
  bytes[cell_size..cell_size + @name.size].copy_from(@name)
  bytes
}

pub data Head { kind: Kind, name_size: Size, contents: Chain }

pub fn Head.decode(cell: [u8]) -> Head {
  require cell.size == cell_size

  claim if succeeds {
    result.contents.first == quad_at(cell, 0) and result.name_size == pair_at(cell, 6)
  }

  kind = Kind.all.get(cell.load_le16(4)) else fail Damage.bad_record
  name_size = cell.load_le16(6)
  size = Size.of(cell.load_le64(8)) else fail Damage.bad_record
  if name_size == 0 { fail Damage.bad_record }
  Head { kind, name_size, contents: Chain { first: cell.load_le32(0), size } }
}

pub fn each_record<E>(file: io.File, header: Header, visit: fn(Record) fails E) {
  var open_head: Head? = none
  var name = List<u8>()
  each_cluster(file, header, cells => {
    for cell in cells.chunks(cell_size) {
      head = open_head else {
        open_head = Head.decode(cell)
        continue
      }

      name.extend(cell.first_items(head.name_size - name.size))
      if name.size == head.name_size {
        visit(Record { name: replace(edit name, []), kind: head.kind, contents: head.contents })
        open_head = none
      }
    }
  })

  if open_head is not none { fail Damage.bad_record }
}

// Calls `visit` with the cells of each of the catalog's clusters.
fn each_cluster<E>(file: io.File, header: Header, visit: fn([u8]) fails E) {
  if header.catalog.size % cell_size != 0 { fail Damage.bad_record }

  layout = header.layout
  var links = TableReader(file, layout), buffer = List.filled(layout.cluster_size, u8(0))
  links.each_run(header.catalog, layout.cluster_size, (number, size) => {
    image.read_into(file, layout.cluster_offset(number), edit buffer[..size])
    visit(buffer[..size])
  })
}
