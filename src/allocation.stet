// The allocation table, which is read and built a page at a time, and the chains that it links.

import io
import ./damage { Damage }
import ./entries { Chain, Entry, end_of_chain, free, lowest_cluster }
import ./image
import ./layout { Count, Layout, table_start }

// At every width, this many entries fill a whole number of sectors.
pub const page_entries = 1024
const max_page_size = page_entries * 4
const zeros = [u8(0); max_page_size]

pub fn page_offset(layout: Layout, page: Size) -> Size {
  // The table may end partway through its last page.
  min(table_start + page * (page_entries / 8) * layout.width(), layout.table_end())
}

fn page_size(layout: Layout, page: Size) -> Size {
  page_offset(layout, page + 1) - page_offset(layout, page)
}

// Returns the first slot whose entry is in this page, and the one after the last. A page may have
// none.
pub fn slots_in(layout: Layout, page: Size) -> (Count, Count) {
  first = page * page_entries - layout.retired
  (first.clamp(0, layout.cluster_count), (first + page_entries).clamp(0, layout.cluster_count))
}

pub fn blank_page(layout: Layout, page: Size) -> List<u8> {
  List.filled(page_size(layout, page), u8(0))
}

pub fn is_blank(packed: [u8]) -> Bool { zeros.starts_with(packed) }

// Returns a page of a table, asking for the entry of each of its slots in turn.
pub fn build_page<E>(layout: Layout, page: Size, entry_of: fn(Count) -> Entry fails E) -> List<u8> {
  var packed = blank_page(layout, page)
  width = layout.width()
  (first, end) = slots_in(layout, page)
  for slot in first..end {
    entries.store(edit packed, width, (layout.retired + slot) % page_entries, entry_of(slot))
  }

  packed
}

// Reads a table through a buffer of one page.
pub type TableReader {
  file: read io.File,
  layout: Layout,
  page: Size? = none,
  is_page_blank: Bool = false,
  packed: List<u8> = List.filled(max_page_size, u8(0)),
}

pub fn TableReader.new(file: io.File, layout: Layout) -> TableReader {
  TableReader { file, layout }
}

pub fn TableReader.entry(edit self, number: Int) -> Entry {
  require @layout.has_cluster(number)

  index = number - lowest_cluster
  if @page != index / page_entries { @load_page(index / page_entries) }
  entry = entries.load(@packed, @layout.width(), index % page_entries)
  if entry >= lowest_cluster and not @layout.has_cluster(entry) { fail Damage.stray_link }
  entry
}

pub fn TableReader.is_used(edit self, slot: Count) -> Bool {
  @entry(@layout.first_number() + slot) != free
}

// Returns the first slot in `first..end` that's in use. It passes over a page of free ones at once.
pub fn TableReader.next_used(edit self, first: Count, end: Count) -> Count? {
  var slot = first
  while slot < end {
    if @is_used(slot) { return slot }
    slot = if @is_page_blank {
      slots_in(@layout, (@layout.retired + slot) / page_entries).1
    } else {
      slot + 1
    }
  }

  none
}

fn TableReader.load_page(edit self, page: Size) {
  @page = none
  size = page_size(@layout, page)
  image.read_into(@file, page_offset(@layout, page), edit @packed[..size])
  @is_page_blank = is_blank(@packed[..size])
  @page = page
}

// Calls `visit` with the first number and the size in bytes of each run of neighboring clusters in
// a chain. Returns the last cluster's number, or none if the chain is empty.
pub fn TableReader.each_run<E>(
  edit self,
  chain: Chain,
  max_bytes: Size,
  visit: fn(Entry, Size) fails E,
) -> ignorable Entry? {
  cluster_size = @layout.cluster_size

  // With this, even a chain that loops is only followed for so long.
  if chain.size > @layout.cluster_count * cluster_size { fail Damage.broken_chain }

  var next = chain.first, left = chain.size
  var last: Entry? = none
  while left > 0 {
    first = next
    var size = 0
    loop {
      if not @layout.has_cluster(next) { fail Damage.broken_chain }
      current = next
      (last, next) = (current, @entry(current))
      size = min(size + cluster_size, left)
      if size == left or size >= max_bytes or next != current + 1 { break }
    }

    visit(first, size)
    left -= size
  }

  if next != end_of_chain { fail Damage.broken_chain }
  last
}
