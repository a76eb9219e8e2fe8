// How far an update has got. FORMAT.md says what each phase does, and how the header stores it.

must not panic

import ./entries { Chain, Entry, end_of_chain, no_chain }

pub data Cursor {
  old_catalog: Chain,
  chain: Chain = no_chain,  // the rest of the chain that's being linked or freed
  progress: Progress,
}

pub type Progress =
  | plain(Phase)  // a put or a remove
  | mirror(Mirror, MirrorPhase)

// In each phase, `next` is the record that it will read next.
pub type Phase =
  | link_catalog  // a put starts here
  | link_files(next: Place)
  | free_replaced(next: Place, in_new_catalog: Place)
  | free_removed(next: Place, named: Place)  // a remove starts here
  | end(Ending)

// A mirror appends the source's records to the old catalog, so the cursor's has those too.
pub data Mirror {
  appended_at: Size,
  top: Place?,  // the record of the folder that's mirrored, unless it's the whole volume
}

// The appended records are those of the new names, up to the offset `new_names_end`, and then those
// of the names that the catalog had already.
pub type MirrorPhase =
  | link_catalog(new_names_end: Size)
  | link_files(next: Place, new_names_end: Size)
  | merge(next: Place, next_appended: Place)
  | end(Ending)

// The phases that updates share. A put has no gaps to close.
pub type Ending = close_gaps(Closing) | free_catalog | done

pub data Closing {
  from: Place,
  to: Place,
  copying: Size = 0,  // how many bytes are left of the record that's being moved
}

// An offset in a catalog, and the cluster that holds it.
pub data Place { cluster: Entry = end_of_chain, offset: Size = 0 }

pub fn Cursor.is_done(self) -> Bool { @progress is :plain(:end(:done)) | :mirror(_, :end(:done)) }

// Progress as the header has it, in the same fields whatever the phase. A phase ignores those that
// it doesn't use, since they may be left over from the one before.
pub data StoredProgress {
  phase: u32,
  next: Place = Place {},
  other: Place = Place {},
  copying: Size = 0,
  mirror: Mirror? = none,
}

pub fn Progress.stored(self) -> StoredProgress {
  claim result.progress() == self
  claim (result.mirror is none) == (self is :plain(_))

  match self {
    :plain(phase) => phase.stored()
    :mirror(mirror, phase) => StoredProgress { ..phase.stored(), mirror }
  }
}

fn Phase.stored(self) -> StoredProgress {
  match self {
    :link_catalog => StoredProgress { phase: 0 }
    :link_files(next) => StoredProgress { phase: 1, next }
    :free_replaced(next, in_new_catalog) => StoredProgress { phase: 2, next, other: in_new_catalog }
    :free_removed(next, named) => StoredProgress { phase: 3, next, other: named }
    :end(ending) => ending.stored()
  }
}

fn MirrorPhase.stored(self) -> StoredProgress {
  match self {
    :link_catalog(offset) => StoredProgress { phase: 0, other: Place { offset } }
    :link_files(next, offset) => StoredProgress { phase: 1, next, other: Place { offset } }
    :merge(next, next_appended) => StoredProgress { phase: 2, next, other: next_appended }
    :end(ending) => ending.stored()
  }
}

fn Ending.stored(self) -> StoredProgress {
  match self {
    :close_gaps(Closing { from, to, copying }) => StoredProgress {
      phase: 4,
      next: from,
      other: to,
      copying,
    }
    :free_catalog => StoredProgress { phase: 5 }
    :done => StoredProgress { phase: 6 }
  }
}

// Returns none if no phase has its number.
pub fn StoredProgress.progress(self) -> Progress? {
  match (@phase, @mirror) {
    (0, none) => :plain(:link_catalog)
    (1, none) => :plain(:link_files(@next))
    (2, none) => :plain(:free_replaced(@next, in_new_catalog: @other))
    (3, _) => :plain(:free_removed(@next, named: @other))
    (_, none) => :plain(:end(try @ending()))
    (0, some(mirror)) => :mirror(mirror, :link_catalog(new_names_end: @other.offset))
    (1, some(mirror)) => :mirror(mirror, :link_files(@next, new_names_end: @other.offset))
    (2, some(mirror)) => :mirror(mirror, :merge(@next, next_appended: @other))
    (_, some(mirror)) => :mirror(mirror, :end(try @ending()))
  }
}

fn StoredProgress.ending(self) -> Ending? {
  match @phase {
    4 => :close_gaps(Closing { from: @next, to: @other, copying: @copying })
    5 => :free_catalog
    6 => :done
    else => none
  }
}
