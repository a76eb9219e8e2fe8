// The changes that one step of an update makes to the table and the catalog. They're kept as whole
// sectors, since a torn write can spoil all of one.

import io
import ./entries { Entry, lowest_cluster }
import ./header { Journal, Sector, sector_size }
import ./image { gap_size }
import ./journal { Writer, head_size }
import ./layout { Layout, table_start }

// The journal has to fit beside a header, since there may be no free cluster.
const max_sectors = gap_size / (head_size + sector_size)

// An edit that fails with this has changed nothing, and is left for the next step.
pub data Full {}

pub type Draft { file: read io.File, sectors: Map<Size, Sector> = Map() }

pub fn Draft.new(file: io.File) -> Draft { Draft { file } }

pub fn Draft.is_empty(self) -> Bool { @sectors.is_empty() }

pub fn Draft.write(edit self, at: Size, bytes: [u8]) {
  require at % sector_size + bytes.size <= sector_size

  start = at % sector_size
  index = @load(at)
  @sectors.value_at(index)[start..start + bytes.size].copy_from(bytes)
}

pub fn Draft.set_entry(edit self, layout: Layout, number: Entry, entry: Entry) {
  require layout.has_cluster(number)

  // A pair of entries starts on a byte at every width, but one of 12 bits may span two sectors.
  (index, width) = (number - lowest_cluster, layout.width())
  pair_at = table_start + index / 2 * width / 4
  (first, end) = (index % 2 * width / 8, ((index % 2 + 1) * width).ceil_div(8))
  var pair = [u8(0); 8]
  for byte in first..end { pair[byte] = @byte_at(pair_at + byte) }
  entries.store(edit pair, width, index % 2, entry)
  for byte in first..end { @write(pair_at + byte, pair[byte..byte + 1]) }
}

fn Draft.byte_at(edit self, at: Size) -> u8 {
  index = @load(at)
  @sectors.value_at(index)[at % sector_size]
}

// Returns the index of the sector that holds this offset.
fn Draft.load(edit self, at: Size) -> Size {
  start = at - at % sector_size
  if @sectors.position(start) is some(index) { return index }
  if @sectors.size == max_sectors { fail Full {} }

  var sector = [u8(0); sector_size]
  image.read_into(@file, start, edit sector)
  @sectors.position_or_insert(start, sector)
}

// Writes the sectors as a journal. The caller has to sync the file.
pub fn Draft.save(self, start: Size) -> Journal {
  claim if succeeds { result.start == start }

  var writer = Writer(start)
  for at, sector in @sectors {
    image.reserve(@file, at, sector_size)
    writer.add(@file, at, sector)
  }

  writer.finish(@file)
}
