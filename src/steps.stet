// Works out an update's next step from its cursor and the image alone. FORMAT.md lists the phases.
//
// A step reads the image as it was before the step. That's safe because no phase reads what it has
// itself changed, and a step never spans two phases.

import io
import ./allocation { TableReader }
import ./catalog { Head, Name, Record, cell_size, is_at_or_below, is_path_in, is_within }
import ./damage { Damage }
import ./draft { Draft, Full }
import ./entries { Chain, Entry, end_of_chain, free, no_chain }
import ./header { Cursor, Header, Mirror, Place }
import ./places { CatalogReader, cell_offset, cluster_in_volume, start_of }

// What a removed record has in place of its first cluster. No other record has that.
const removed_mark = 0

type Step { header: Header, links: TableReader, records: CatalogReader, draft: Draft }

// Returns the step's changes, and where the step after it starts.
pub fn next_step(file: io.File, header: Header, start: Cursor) -> (Draft, Cursor) {
  claim never uses files except [files.read]

  var step = Step {
    header,
    links: TableReader(file, header.layout),
    records: CatalogReader(file, header.layout),
    draft: Draft(file),
  }

  named_at: Place? = match start.phase {
    :free_removed => start.other
    :free_replaced => start.mirror?.top
    else => none
  }

  named: Name? = if named_at is some(place) { step.records.record(place).0.name } else { none }

  var cursor = start
  while cursor.phase == start.phase {
    cursor = step.advance(cursor, named) catch Full(_) { break }
  }

  (take step.draft, cursor)
}

// Makes at most one edit, so that there's none to take back if the draft is full.
fn Step.advance(edit self, cursor: Cursor, named: Name?) -> Cursor {
  if cursor.chain.size > 0 {
    is_linking = cursor.phase is :link_catalog | :link_files
    chain = if is_linking { @link_first(cursor.chain) } else { @free_first(cursor.chain) }
    return Cursor { ..cursor, chain }
  }

  match cursor.phase {
    :link_catalog => Cursor { ..cursor, phase: :link_files, next: start_of(@header.catalog) }
    :link_files => @find_unlinked(cursor)
    :free_replaced if cursor.mirror is some(mirror) => @find_mirrored(cursor, mirror, named)
    :free_replaced => @find_replaced(cursor)
    :free_removed => @find_removed(cursor, named else panic("this phase has read its name"))
    :close_gaps => @close_gaps(cursor)
    :free_catalog | :done => Cursor { ..cursor, phase: :done }
  }
}

// A put wrote each cluster of a chain into the next one that was free. Returns the rest of the
// chain.
fn Step.link_first(edit self, chain: Chain) -> Chain {
  layout = @header.layout
  var next = end_of_chain
  if chain.size > layout.cluster_size {
    slot = cluster_in_volume(layout, chain.first) - layout.first_number()
    next = layout.first_number() + (@links.next_free(slot + 1) else fail Damage.broken_chain)
  }

  @relink_first(chain, entry: next, next: next)
}

// Returns the rest of the chain.
fn Step.free_first(edit self, chain: Chain) -> Chain {
  next = @links.entry(cluster_in_volume(@header.layout, chain.first))
  @relink_first(chain, entry: free, next: next)
}

// Gives a chain's first cluster this entry, and returns the rest, which starts at `next`.
fn Step.relink_first(edit self, chain: Chain, entry: Entry, next: Entry) -> Chain {
  layout = @header.layout
  @draft.set_entry(layout, cluster_in_volume(layout, chain.first), entry)
  Chain { first: next, size: max(chain.size - layout.cluster_size, 0) }
}

fn Step.find_unlinked(edit self, cursor: Cursor) -> Cursor {
  // A mirror's records are still at the end of the old catalog.
  catalog = if cursor.mirror is none { @header.catalog } else { cursor.old_catalog }
  if cursor.next.offset == catalog.size {
    next = start_of(cursor.old_catalog)
    other = @records.skip(start_of(catalog), cursor.other.offset)
    return Cursor { ..cursor, phase: :free_replaced, next, other }
  }

  (head, next) = @records.head(cursor.next)
  is_new = head.contents.size > 0
    and @links.entry(cluster_in_volume(@header.layout, head.contents.first)) == free
  Cursor { ..cursor, next, chain: if is_new { head.contents } else { no_chain } }
}

// The new catalog begins with the old one's names, in the same order.
fn Step.find_replaced(edit self, cursor: Cursor) -> Cursor {
  if cursor.next.offset == cursor.old_catalog.size {
    return Cursor { ..cursor, phase: :free_catalog, chain: cursor.old_catalog }
  }

  (was, next) = @records.head(cursor.next)
  (now, other) = @records.head(cursor.other)
  is_replaced = now.contents.first != was.contents.first
  Cursor { ..cursor, next, other, chain: if is_replaced { was.contents } else { no_chain } }
}

// The appended records end with those whose names the catalog had already, in the same order.
fn Step.find_mirrored(edit self, cursor: Cursor, mirror: Mirror, top: Name?) -> Cursor {
  // It never removes a name outside the folder that's mirrored.
  claim before Step.remove(_, _, removed, _) {
    if top is some(folder) { is_path_in(removed.name, folder) }
  }

  if cursor.next.offset == mirror.appended_at { return start_closing(cursor) }

  (was, next) = @records.record(cursor.next)
  if cursor.other.offset == cursor.old_catalog.size or not @has_name(cursor.other, was.name) {
    return if is_within(was.name, top) {
      @remove(cursor, was, next)
    } else {
      Cursor { ..cursor, next }
    }
  }

  (now, other) = @records.head(cursor.other)
  if now.contents == was.contents { return Cursor { ..cursor, next, other } }

  @draft.write(cell_offset(@header.layout, cursor.next), @records.cell(cursor.other))
  Cursor { ..cursor, next, other, chain: was.contents }
}

// One record may be compared with many, so a long name is only read if its size matches.
fn Step.has_name(edit self, place: Place, name: Name) -> Bool {
  Head.decode(@records.cell(place)).name_size == name.size and @records.record(place).0.name == name
}

fn Step.find_removed(edit self, cursor: Cursor, named: Name) -> Cursor {
  if cursor.next.offset == cursor.old_catalog.size { return start_closing(cursor) }

  (record, next) = @records.record(cursor.next)
  if not is_at_or_below(record.name, named) { return Cursor { ..cursor, next } }
  @remove(cursor, record, next)
}

// Marks the record that the cursor is at, and leaves its contents to be freed.
fn Step.remove(edit self, cursor: Cursor, record: Record, next: Place) -> Cursor {
  @draft.write(cell_offset(@header.layout, cursor.next), u32(removed_mark).le_bytes())
  Cursor { ..cursor, next, chain: record.contents }
}

fn start_closing(cursor: Cursor) -> Cursor {
  start = start_of(cursor.old_catalog)
  Cursor { ..cursor, phase: :close_gaps, next: start, other: start }
}

fn Step.close_gaps(edit self, cursor: Cursor) -> Cursor {
  if cursor.copying > 0 { return @move_cell(cursor) }
  if cursor.other.offset == @header.catalog.size { return @end_catalog(cursor) }

  (head, next) = @records.head(cursor.next)
  if head.contents.first == removed_mark { return Cursor { ..cursor, next } }

  // The records before the first gap stay where they are.
  if cursor.other == cursor.next { return Cursor { ..cursor, next, other: next } }
  Cursor { ..cursor, copying: next.offset - cursor.next.offset }
}

fn Step.move_cell(edit self, cursor: Cursor) -> Cursor {
  if cursor.copying < cell_size { fail Damage.bad_record }

  cell = @records.cell(cursor.next)
  @draft.write(cell_offset(@header.layout, cursor.other), cell)
  Cursor {
    ..cursor,
    next: @records.skip(cursor.next, cell_size),
    other: @records.skip(cursor.other, cell_size),
    copying: cursor.copying - cell_size,
  }
}

// Ends the catalog's chain after its last record, and leaves the rest of it to be freed.
fn Step.end_catalog(edit self, cursor: Cursor) -> Cursor {
  (layout, old_catalog, kept) = (@header.layout, cursor.old_catalog, @header.catalog.size)
  if kept == 0 {
    return Cursor { ..cursor, phase: :free_catalog, chain: old_catalog }
  }

  last =
    @records.skip(start_of(old_catalog), (kept - 1) / layout.cluster_size * layout.cluster_size)
  next = @links.entry(cluster_in_volume(layout, last.cluster))
  tail = Chain { first: last.cluster, size: old_catalog.size - last.offset }
  Cursor {
    ..cursor,
    phase: :free_catalog,
    chain: @relink_first(tail, entry: end_of_chain, next: next),
  }
}
