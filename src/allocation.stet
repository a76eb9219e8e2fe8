// The allocation table, which is read and built a page at a time, and the chains that it links.

import io
import ./damage { Damage }
import ./entries { Chain, Entry, end_of_chain, free, lowest_cluster, unpacked }
import ./image { reads_agree }
import ./layout { Count, Layout, table_start }

// At every width, this many entries fill a whole number of sectors.
pub const page_entries = 1024
const max_page_size = page_entries * 4
const zeros = [u8(0); max_page_size]

// The largest table has 2^48 bytes, and the smallest page has 2^10.
pub type Page = Int where 0 <= it <= 1 << 38

// The entry that the table in an image has for a slot.
pub spec fn entry_in(disk: [u8], layout: Layout, slot: Int) -> Int {
  opaque
  unpacked(disk, table_start, layout.width(), layout.retired + slot)
}

pub spec fn is_in_use(disk: [u8], layout: Layout, slot: Int) -> Bool {
  entry_in(disk, layout, slot) != free
}

pub fn page_offset(layout: Layout, page: Page) -> Size {
  // The table may end partway through its last page.
  min(table_start + page * (page_entries / 8) * layout.width(), layout.table_end())
}

pub fn page_size(layout: Layout, page: Page) -> Size {
  min(page_entries / 8 * layout.width(), layout.table_end() - page_offset(layout, page))
}

// Returns the first slot whose entry is in this page, and the one after the last. A page may have
// none.
pub fn slots_in(layout: Layout, page: Page) -> (Count, Count) {
  first = page * page_entries - layout.retired
  (first.clamp(0, layout.cluster_count), (first + page_entries).clamp(0, layout.cluster_count))
}

// A page that begins `buffer` holds the entries of its slots.
pub proof fn page_holds_entry(disk: [u8], layout: Layout, page: Page, buffer: [u8], slot: Count) {
  require slot < layout.cluster_count, (layout.retired + slot) / page_entries == page
  require page_size(layout, page) <= buffer.size
  require appears_at(disk, buffer[..page_size(layout, page)], page_offset(layout, page))

  spec index = (layout.retired + slot) % page_entries
  claim (index + 1) * layout.width() <= page_size(layout, page) * 8
  claim entry_in(disk, layout, slot) == unpacked(buffer, 0, layout.width(), index)
  claim if (every byte in buffer[..page_size(layout, page)] { byte == 0 }) {
    entry_in(disk, layout, slot) == free
  }
}

pub fn blank_page(layout: Layout, page: Page) -> List<u8> {
  List.filled(page_size(layout, page), u8(0))
}

pub fn is_blank(packed: [u8]) -> Bool {
  claim if result {
    every byte in packed { byte == 0 }
  }

  zeros.starts_with(packed)
}

// Returns a page of a table, asking for the entry of each of its slots in turn.
pub fn build_page<E>(layout: Layout, page: Page, entry_of: fn(Count) -> Entry fails E) -> List<u8> {
  var packed = blank_page(layout, page)
  width = layout.width()
  (first, end) = slots_in(layout, page)
  for slot in first..end {
    entries.store(edit packed, width, (layout.retired + slot) % page_entries, entry_of(slot))
  }

  packed
}

// Reads a table through a buffer of one page.
pub type TableReader {
  file: read io.File,
  pub readonly layout: Layout,
  page: Page? = none,
  is_page_blank: Bool = false,
  packed: List<u8> = List.filled(max_page_size, u8(0)),
}

// Whether the page in the buffer, if there is one, is what `disk` has.
pub spec fn TableReader.matches(self, disk: [u8]) -> Bool {
  opaque
  if @page is some(page) {
    every slot in 0..@layout.cluster_count {
      if (@layout.retired + slot) / page_entries == page {
        entry_in(disk, @layout, slot)
            == unpacked(@packed, 0, @layout.width(), (@layout.retired + slot) % page_entries)
          and (not @is_page_blank or entry_in(disk, @layout, slot) == free)
      }
    }
  }
}

pub fn TableReader.new(file: io.File, layout: Layout) -> TableReader {
  claim result.layout == layout and every disk: List<u8> { result.matches(disk) }

  TableReader { file, layout }
}

pub fn TableReader.entry(edit self, number: Int) -> Entry {
  require @layout.has_cluster(number)

  claim @layout == old @layout
  claim if succeeds { result < lowest_cluster or @layout.has_cluster(result) }
  claim every disk: List<u8> {
    if succeeds and reads_agree(disk) and (old self).matches(disk) {
      @matches(disk) and result == entry_in(disk, @layout, number - @layout.first_number())
    }
  }

  index = number - lowest_cluster
  if @page != index / page_entries { @load_page(index / page_entries) }
  entry = entries.load(@packed, @layout.width(), index % page_entries)
  if entry >= lowest_cluster and not @layout.has_cluster(entry) { fail Damage.stray_link }
  entry
}

pub fn TableReader.is_used(edit self, slot: Count) -> Bool {
  @entry(@layout.first_number() + slot) != free
}

// Returns the first slot in `first..end` that's in use. It passes over a page of free ones at once.
pub fn TableReader.next_used(edit self, first: Count, end: Count) -> Count? {
  claim @layout == old @layout
  claim if succeeds and result is some(slot) { first <= slot < end }
  claim every disk: List<u8> {
    if succeeds and reads_agree(disk) and (old self).matches(disk) {
      @matches(disk)
        and (every slot in first..(result else end) { entry_in(disk, @layout, slot) == free })
        and if result is some(slot) { entry_in(disk, @layout, slot) != free }
    }
  }

  var slot = first
  while slot < end {
    invariant @layout == old @layout and first <= slot
    invariant every disk: List<u8> {
      if reads_agree(disk) and (old self).matches(disk) {
        @matches(disk) and every passed in first..slot { entry_in(disk, @layout, passed) == free }
      }
    }

    if @is_used(slot) { return slot }
    slot = if @is_page_blank {
      slots_in(@layout, (@layout.retired + slot) / page_entries).1
    } else {
      slot + 1
    }
  }

  none
}

// Returns the first slot from `first` on that's free.
pub fn TableReader.next_free(edit self, first: Count) -> Count? {
  claim @layout == old @layout
  claim if succeeds and result is some(slot) { first <= slot < @layout.cluster_count }
  claim every disk: List<u8> {
    if succeeds and reads_agree(disk) and (old self).matches(disk) {
      @matches(disk)
        and (every slot in first..(result else @layout.cluster_count) {
          entry_in(disk, @layout, slot) != free
        })
        and if result is some(slot) { entry_in(disk, @layout, slot) == free }
    }
  }

  for slot in first..@layout.cluster_count {
    invariant every disk: List<u8> {
      if reads_agree(disk) and (old self).matches(disk) {
        @matches(disk) and every passed in first..slot { entry_in(disk, @layout, passed) != free }
      }
    }

    if not @is_used(slot) { return slot }
  }

  none
}

fn TableReader.load_page(edit self, page: Page) {
  claim @layout == old @layout
  claim if succeeds { @page == page }
  claim every disk: List<u8> {
    if succeeds and reads_agree(disk) { @matches(disk) }
  }

  @page = none
  size = page_size(@layout, page)
  image.read_into(@file, page_offset(@layout, page), edit @packed[..size])
  @is_page_blank = is_blank(@packed[..size])
  @page = page
  prove every disk: List<u8> {
    every slot in 0..@layout.cluster_count {
      if reads_agree(disk) and (@layout.retired + slot) / page_entries == page {
        entry_in(disk, @layout, slot)
            == unpacked(@packed, 0, @layout.width(), (@layout.retired + slot) % page_entries)
          and (not @is_page_blank or entry_in(disk, @layout, slot) == free)
      }
    }
  } by {
    page_holds_entry(disk, @layout, page, @packed, slot)
  }
}

// Calls `visit` with the first number and the size in bytes of each run of neighboring clusters in
// a chain. Returns the last cluster's number, or none if the chain is empty.
pub fn TableReader.each_run<E>(
  edit self,
  chain: Chain,
  max_bytes: Size,
  visit: fn(Entry, Size) fails E,
) -> ignorable Entry? {
  cluster_size = @layout.cluster_size

  // With this, even a chain that loops is only followed for so long.
  if chain.size > @layout.cluster_count * cluster_size { fail Damage.broken_chain }

  var next = chain.first, left = chain.size
  var last: Entry? = none
  while left > 0 {
    first = next
    var size = 0
    loop {
      if not @layout.has_cluster(next) { fail Damage.broken_chain }
      current = next
      (last, next) = (current, @entry(current))
      size = min(size + cluster_size, left)
      if size == left or size >= max_bytes or next != current + 1 { break }
    }

    visit(first, size)
    left -= size
  }

  if next != end_of_chain { fail Damage.broken_chain }
  last
}
