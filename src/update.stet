// Carries out the steps of a put or a remove, so that it can be interrupted at any write. Each step
// is saved as a journal, named by the header, and only then made.

import io
import ./cursor { Cursor }
import ./damage { Damage }
import ./draft { Draft }
import ./header { Header, Journal, Update }
import ./image { gaps }
import ./journal { replay }
import ./soundness
import ./steps { next_step }

// What an update did, counting files but not folders.
pub data Summary { added: Size = 0, replaced: Size = 0, removed: Size = 0, free: Size }

// Returns the header of a volume that's fit to change, and how many of its clusters are free.
pub fn ready_volume(file: io.File) -> (Header, Size) {
  header = finish_interrupted(file)
  if header.growth is not none { fail Damage.half_patched }
  free = count_free(file, header)

  // A run that was stopped may have left its last header short of durable. Until it's written
  // again, a restart could bring back an older one, which names a journal that this run will
  // overwrite.
  for start in gaps { image.reserve(file, start, image.gap_size) }
  image.write_header(file, header)
  (header, free)
}

// Finishes the update that the header names, if there is one, and returns the header.
pub fn finish_interrupted(file: io.File) -> Header {
  claim never uses replay except [make_step]

  header = image.read_header(file)
  Update { cursor, journal } = header.update else return header
  if file.size() < header.layout.end() { fail Damage.cut_short }

  // The header is written again, since the one that was read may not be durable.
  finished = Header { ..header, update: none }
  make_step(file, finished, cursor, journal) catch Damage(:bad_journal) { fail Damage.bad_step }
  carry_out(file, finished, cursor, other_gap(journal.start))
  finished
}

// Fails if the volume is damaged.
pub fn count_free(file: io.File, header: Header) -> Size {
  header.layout.cluster_count - soundness.verify(file, header)
}

// Takes every step from `start` on, and leaves the `finished` header.
pub fn carry_out(file: io.File, finished: Header, start: Cursor, first_gap: Size = gaps[0]) {
  // A journal is never saved where the last header that this wrote has its own.
  claim before Draft.save(_, at) {
    not (last image.write_header(_, written) returned _ and written.update?.journal.start == at)
  }

  claim never uses replay except [make_step]

  var cursor = start, journal_at = first_gap
  while not cursor.is_done() {
    (draft, next) = next_step(file, finished, cursor)
    cursor = next
    if draft.is_empty() { continue }

    make_step(file, finished, cursor, draft.save(journal_at))
    journal_at = other_gap(journal_at)
  }

  image.write_header(file, finished)
}

// The same, for an update whose first step is drafted already.
pub fn carry_out_after(file: io.File, finished: Header, first_step: Draft, start: Cursor) {
  // The next journal doesn't go where this one is.
  claim before carry_out(_, _, _, next_gap) { last Draft.save(_, at) returned _ and at != next_gap }

  claim never uses replay except [make_step]

  make_step(file, finished, start, first_step.save(gaps[0]))
  carry_out(file, finished, start, gaps[1])
}

fn make_step(file: io.File, finished: Header, cursor: Cursor, journal: Journal) {
  // Nothing is patched until a header that names the journal has been written.
  claim before replay(_, replayed) {
    last image.write_header(_, written) returned _ and written.update?.journal == replayed
  }

  image.write_header(file, Header { ..finished, update: Update { cursor, journal } })
  replay(file, journal)
}

// A journal may be needed until the header names the next, so they take turns.
fn other_gap(start: Size) -> Size {
  if start == gaps[0] { gaps[1] } else { gaps[0] }
}
