// Carries out the steps of a put or a remove, so that it can be interrupted at any write. Each step
// is saved as a journal, named by the header, and only then made.

import io
import ./damage { Damage }
import ./header { Cursor, Header, Update }
import ./image { gaps }
import ./journal { replay }
import ./soundness
import ./steps { next_step }

// What an update did, counting files but not folders.
pub data Summary { added: Size = 0, replaced: Size = 0, removed: Size = 0, free: Size }

// Returns the header of a volume that's fit to change, and how many of its clusters are free.
pub fn ready_volume(file: io.File) -> (Header, Size) {
  header = image.read_header(file)
  if header.growth is not none { fail Damage.half_patched }
  if header.update is not none { fail Damage.half_updated }
  (header, count_free(file, header))
}

// Fails if the volume is damaged.
pub fn count_free(file: io.File, header: Header) -> Size {
  header.layout.cluster_count - soundness.verify(file, header)
}

// Both copies of the header have to be durable before anything else is written. A run that was
// stopped may have left one naming a journal or clusters that this run will overwrite.
pub fn begin(file: io.File, header: Header) {
  for start in gaps { image.reserve(file, start, image.gap_size) }
  image.write_header(file, header)
}

// Takes every step from `start` on, and leaves the `finished` header.
pub fn carry_out(file: io.File, finished: Header, start: Cursor) {
  var cursor = start, journal_at = gaps[0]
  while cursor.phase is not :done {
    (draft, next) = next_step(file, finished, cursor)
    cursor = next
    if draft.is_empty() { continue }

    journal = draft.save(journal_at)
    image.write_header(file, Header { ..finished, update: Update { cursor, journal } })
    replay(file, journal)
    journal_at = other_gap(journal_at)
  }

  image.write_header(file, finished)
}

// A journal may be needed until the header names the next, so they take turns.
fn other_gap(start: Size) -> Size {
  if start == gaps[0] { gaps[1] } else { gaps[0] }
}
