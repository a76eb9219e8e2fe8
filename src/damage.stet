// What can be wrong with an image. Every reader fails with one of these.

pub table Damage  | message: LogLine {
  no_header       | "this isn't a volume, or both copies of its header are damaged"
  cut_short       | "the image is shorter than its volume"
  stray_link      | "the table links to a cluster that the volume doesn't have"
  broken_chain    | "a chain of clusters doesn't match the size that's recorded for it"
  bad_record      | "the catalog has a damaged record"
  shared_clusters | "two chains share a cluster"
  lost_clusters   | "some clusters are in use, but belong to no file"
  bad_journal     | "the journal of the interrupted growth is damaged"
  bad_step        | "the journal of the interrupted change is damaged"
  half_patched    | "growth was interrupted, so run grow again to finish it"
  half_updated    | "a change was interrupted, so run put, remove or grow to finish it"
}

pub Damage is Shown {
  fn text(self) -> LogLine { @message }
}
