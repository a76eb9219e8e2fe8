// Works out an update's next step from its cursor and the image alone. FORMAT.md lists the phases.
//
// A step runs one phase until that ends or the draft is full. An edit that doesn't fit fails and
// changes nothing. A phase only moves on once its edit is made, so the next step can resume there.
//
// A step reads the image as it was before the step. That's safe because no phase reads what it has
// itself changed, and a step never spans two phases.

part mirror_steps

import io
import ./allocation { TableReader }
import ./catalog { Head, Name, Record, cell_size, is_at_or_below, is_path_in, is_within }
import ./cursor { Closing, Cursor, Ending, Mirror, MirrorPhase, Phase, Place }
import ./damage { Damage }
import ./draft { Draft, Full }
import ./entries { Chain, Entry, end_of_chain, free }
import ./header { Header }
import ./places { CatalogReader, cell_offset, cluster_in_volume, start_of }

// What a removed record has in place of its first cluster. No other record has that.
const removed_mark = 0

type Step {
  header: Header,
  old_catalog: Chain,
  chain: Chain,  // the rest of the chain that's being linked or freed
  links: TableReader,
  records: CatalogReader,
  draft: Draft,
}

// Returns the step's changes, and where the step after it starts.
pub fn next_step(file: io.File, header: Header, start: Cursor) -> (Draft, Cursor) {
  claim never uses files except [files.read]

  var progress = start.progress
  var step = Step {
    header,
    old_catalog: start.old_catalog,
    chain: start.chain,
    links: TableReader(file, header.layout),
    records: CatalogReader(file, header.layout),
    draft: Draft(file),
  }

  {
    match edit progress {
      :plain(phase) => phase = step.run_phase(edit phase)
      :mirror(mirror, phase) => phase = step.run_mirror_phase(mirror, edit phase)
    }
  } catch Full(_) {}

  (take step.draft, Cursor { ..start, chain: step.chain, progress })
}

// Returns the phase that follows.
fn Step.run_phase(edit self, edit phase: Phase) -> Phase {
  match edit phase {
    :link_catalog => {
      @link_chain()
      :link_files(start_of(@header.catalog))
    }
    :link_files(next) => {
      @link_files(edit next, @header.catalog.size)
      :free_replaced(start_of(@old_catalog), start_of(@header.catalog))
    }
    :free_replaced(next, in_new_catalog) => {
      @free_replaced(edit next, edit in_new_catalog)
      @chain = @old_catalog
      :end(:free_catalog)
    }
    :free_removed(next, named) => {
      @free_removed(edit next, @name_at(named))
      :end(@start_closing())
    }
    :end(ending) => :end(@run_ending(edit ending))
  }
}

// Returns the phase that follows.
fn Step.run_ending(edit self, edit ending: Ending) -> Ending {
  match edit ending {
    :close_gaps(closing) => {
      @close_gaps(edit closing)
      @chain = @end_catalog()
      :free_catalog
    }
    :free_catalog | :done => {
      @free_chain()
      :done
    }
  }
}

// Links each file whose first cluster is still free, up to the offset `end` in its catalog.
fn Step.link_files(edit self, edit next: Place, end: Size) {
  @link_chain()
  while next.offset != end {
    (head, after) = @records.head(next)
    next = after
    if head.contents.size > 0 and @entry(head.contents.first) == free {
      @chain = head.contents
      @link_chain()
    }
  }
}

// The new catalog begins with the old one's names, in the same order.
fn Step.free_replaced(edit self, edit next: Place, edit in_new_catalog: Place) {
  @free_chain()
  while next.offset != @old_catalog.size {
    (was, after_was) = @records.head(next)
    (now, after_now) = @records.head(in_new_catalog)
    (next, in_new_catalog) = (after_was, after_now)
    if now.contents.first != was.contents.first {
      @chain = was.contents
      @free_chain()
    }
  }
}

fn Step.free_removed(edit self, edit next: Place, named: Name) {
  @free_chain()
  while next.offset != @old_catalog.size {
    (record, after) = @records.record(next)
    if is_at_or_below(record.name, named) { @remove(next, record) }
    next = after
    @free_chain()
  }
}

// Marks the record at this place, and leaves its contents to be freed.
fn Step.remove(edit self, place: Place, record: Record) {
  @write_cell(place, u32(removed_mark).le_bytes())
  @chain = record.contents
}

fn Step.start_closing(self) -> Ending {
  start = start_of(@old_catalog)
  :close_gaps(Closing { from: start, to: start })
}

fn Step.close_gaps(edit self, edit closing: Closing) {
  loop {
    while closing.copying > 0 { @move_cell(edit closing) }
    if closing.to.offset == @header.catalog.size { return }

    (head, after) = @records.head(closing.from)
    if head.contents.first == removed_mark {
      closing.from = after
    } else if closing.to == closing.from {
      // The records before the first gap stay where they are.
      closing = Closing { from: after, to: after }
    } else {
      closing.copying = after.offset - closing.from.offset
    }
  }
}

fn Step.move_cell(edit self, edit closing: Closing) {
  if closing.copying < cell_size { fail Damage.bad_record }

  @write_cell(closing.to, @records.cell(closing.from))
  closing = Closing {
    from: @records.skip(closing.from, cell_size),
    to: @records.skip(closing.to, cell_size),
    copying: closing.copying - cell_size,
  }
}

// Ends the catalog's chain after its last record, and returns the rest of it.
fn Step.end_catalog(edit self) -> Chain {
  (cluster_size, kept) = (@header.layout.cluster_size, @header.catalog.size)
  if kept == 0 { return @old_catalog }

  last = @records.skip(start_of(@old_catalog), (kept - 1) / cluster_size * cluster_size)
  next = @entry(last.cluster)
  tail = Chain { first: last.cluster, size: @old_catalog.size - last.offset }
  @relink_first(tail, entry: end_of_chain, next: next)
}

// Each of the chain's clusters was written into the next one that was free.
fn Step.link_chain(edit self) {
  layout = @header.layout
  while @chain.size > 0 {
    var next = end_of_chain
    if @chain.size > layout.cluster_size {
      slot = cluster_in_volume(layout, @chain.first) - layout.first_number()
      next = layout.first_number() + (@links.next_free(slot + 1) else fail Damage.broken_chain)
    }

    @chain = @relink_first(@chain, entry: next, next: next)
  }
}

fn Step.free_chain(edit self) {
  while @chain.size > 0 {
    next = @entry(@chain.first)
    @chain = @relink_first(@chain, entry: free, next: next)
  }
}

// Gives a chain's first cluster this entry, and returns the rest, which starts at `next`.
fn Step.relink_first(edit self, chain: Chain, entry: Entry, next: Entry) -> Chain {
  layout = @header.layout
  @draft.set_entry(layout, cluster_in_volume(layout, chain.first), entry)
  Chain { first: next, size: max(chain.size - layout.cluster_size, 0) }
}

fn Step.entry(edit self, number: Entry) -> Entry {
  @links.entry(cluster_in_volume(@header.layout, number))
}

fn Step.name_at(edit self, place: Place) -> Name { @records.record(place).0.name }

fn Step.write_cell(edit self, place: Place, bytes: [u8]) {
  @draft.write(cell_offset(@header.layout, place), bytes)
}
