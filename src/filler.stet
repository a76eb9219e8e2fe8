// Writes chains into a volume's lowest free clusters, in order. It leaves the table alone, so the
// volume stays as it was until an update's steps link them.

import io
import ./allocation { TableReader, is_in_use, page_entries, page_offset, page_size }
import ./entries { Chain, Entry, no_chain }
import ./image { buffer_size, reads_agree }
import ./layout { Count, Layout, Run }

pub type Filler {
  file: read io.File,
  links: TableReader,
  next_slot: Count = 0,
  written: Chain = no_chain,  // the part of the current chain that's no longer pending
  pending: List<u8> = [],
}

pub fn Filler.new(file: io.File, layout: Layout) -> Filler {
  Filler { file, links: TableReader(file, layout) }
}

// Passes over this many free clusters.
pub fn Filler.skip(edit self, count: Size) {
  var left = count
  while left > 0 { left -= @next_run(left).length }
}

// Passes over one, and returns its number.
pub fn Filler.next_cluster(edit self) -> Entry { @links.layout.first_number() + @next_run(1).first }

// Has the host set aside this many free clusters, and the pages that have their entries. It syncs,
// so that the space is safely theirs before anything is written there.
pub fn reserve_lowest_free(file: io.File, layout: Layout, count: Size) {
  var filler = Filler(file, layout), left = count
  while left > 0 {
    run = filler.next_run(left)
    image.reserve(file, layout.slot_offset(run.first), run.length * layout.cluster_size)
    index = layout.retired + run.first
    for page in index / page_entries..(index + run.length).ceil_div(page_entries) {
      image.reserve(file, page_offset(layout, page), page_size(layout, page))
    }

    left -= run.length
  }

  file.sync()
}

pub fn Filler.add(edit self, bytes: [u8]) {
  @pending.extend(bytes)
  if @pending.size >= buffer_size { @flush(@pending.size - @pending.size % buffer_size) }
}

// Returns the chain of all that has been added since the last. The caller has to sync the file.
pub fn Filler.finish(edit self) -> Chain {
  @flush(@pending.size)
  replace(edit @written, no_chain)
}

fn Filler.flush(edit self, size: Size) {
  layout = @links.layout
  var done = 0
  while done < size {
    run = @next_run((size - done).ceil_div(layout.cluster_size))
    if @written.size == 0 { @written.first = layout.first_number() + run.first }
    piece_size = min(size - done, run.length * layout.cluster_size)
    @file.write_at(layout.slot_offset(run.first), @pending[done..done + piece_size])
    @written.size += piece_size
    done += piece_size
  }

  @pending.remove_range(0, size)
}

// Takes the next free slot, and its free neighbors, up to `most` in all.
fn Filler.next_run(edit self, most: Size) -> Run {
  claim if succeeds {
    old @next_slot <= result.first < result.first + result.length == @next_slot
      and @next_slot <= @links.layout.cluster_count
  }

  // Of the slots that it passes, the free ones are just those in the run.
  claim every disk: List<u8> {
    if succeeds and reads_agree(disk) and (old @links).matches(disk) {
      @links.matches(disk) and every slot in old @next_slot..@next_slot {
        is_in_use(disk, @links.layout, slot) == (slot < result.first)
      }
    }
  }

  first = @links.next_free(@next_slot) else panic("the free clusters were counted")
  limit = min(most, @links.layout.cluster_count - first)
  var length = 1
  while length < limit and not @links.is_used(first + length) { length += 1 }

  @next_slot = first + length
  Run { first, length }
}
