// A mirror's own phases. They all read the old catalog, which has the source's records at its end.

part of steps

// Returns the phase that follows.
fn Step.run_mirror_phase(edit self, mirror: Mirror, edit phase: MirrorPhase) -> MirrorPhase {
  start = start_of(@old_catalog)
  match edit phase {
    :link_catalog(new_names_end) => {
      @link_chain()
      :link_files(start, new_names_end)
    }
    :link_files(next, new_names_end) => {
      @link_files(edit next, @old_catalog.size)
      :merge(start, @records.skip(start, new_names_end))
    }
    :merge(next, next_appended) => {
      top: Name? = if mirror.top is some(place) { @name_at(place) } else { none }
      @merge(edit next, edit next_appended, mirror.appended_at, top)
      :end(@start_closing())
    }
    :end(ending) => :end(@run_ending(edit ending))
  }
}

// Gives each record before the offset `end` the contents of the appended one that has its name. If
// there's none, and it's in the folder `top`, it's removed. The two sets are in the same order.
fn Step.merge(edit self, edit next: Place, edit next_appended: Place, end: Size, top: Name?) {
  // It never removes a name outside the folder that's mirrored.
  claim before Step.remove(_, _, removed) {
    if top is some(folder) { is_path_in(removed.name, folder) }
  }

  @free_chain()
  while next.offset != end {
    (record, after) = @records.record(next)
    if next_appended.offset != @old_catalog.size and @has_name(next_appended, record.name) {
      (appended, after_appended) = @records.head(next_appended)
      if appended.contents != record.contents { @replace(next, record, next_appended) }
      next_appended = after_appended
    } else if is_within(record.name, top) {
      @remove(next, record)
    }

    next = after
    @free_chain()
  }
}

// Gives the record at this place the head of an appended one, and leaves its contents to be freed.
fn Step.replace(edit self, place: Place, record: Record, appended: Place) {
  @write_cell(place, @records.cell(appended))
  @chain = record.contents
}

// One record may be compared with many, so a long name is only read if its size matches.
fn Step.has_name(edit self, place: Place, name: Name) -> Bool {
  Head.decode(@records.cell(place)).name_size == name.size and @name_at(place) == name
}
