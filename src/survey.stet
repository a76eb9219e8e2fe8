// Decides what `grow` has to do, without writing anything. `preview` prints the same decision.

import io
import ./damage { Damage }
import ./entries { max_clusters }
import ./header { Growth, Header, Journal }
import ./image { reads_agree }
import ./layout { Count, Layout, largest }
import ./moves { Moves, covered_clusters, used_below }
import ./plan { Plan, is_growth }
import ./preview { Estimate, Preview }
import ./soundness

pub type Work =
  | nothing
  | grow(Job)
  | finish(Growth, Journal)
  | call_off(disk_size: Size)  // drop an interrupted growth, for a size that adds no cluster

pub data Job { preview: Preview, chosen: Estimate, disk_size: Size, progress: Progress }
  where chosen.plan.target.end() <= disk_size
    and progress.next_slot <= chosen.plan.displaced_slots()

// How far an interrupted run got: it moved every displaced cluster below `next_slot`.
pub data Progress { next_slot: Count = 0, moved: Size = 0 }

pub type Refusal = would_shrink(Size) | no_room_for_journal | unfinished(Size)

pub Refusal is Shown {
  fn text(self) -> LogLine {
    match self {
      :would_shrink(size) => "the disk has {size} bytes, and can't be made smaller"
      :no_room_for_journal => "the added space can't hold the journal, so choose a larger size"
      :unfinished(size) => "the growth to {size} bytes has to finish first, so leave out --size"
    }
  }
}

pub fn survey(file: io.File, header: Header, requested: Size?) -> Work {
  claim never uses files except [files.read]

  // The job is the cheaper plan, for this volume and the size that was asked for.
  claim if succeeds and result is :grow(job) {
    job.preview.is_for(header.layout, job.disk_size)
      and job.preview.choice() == job.chosen
      and (requested is none or requested == job.disk_size)
  }

  // There's only nothing to do if no larger volume fits.
  claim if succeeds and result is :nothing | :call_off(_) and requested is some(size) {
    every other: Layout { not is_growth(header.layout, other, size) }
  }

  // Calling a growth off never cuts into the volume.
  claim if succeeds and result is :call_off(size) { size >= header.layout.end() }

  claim every disk: List<u8> {
    if succeeds and reads_agree(disk) and result is :grow(job) {
      job.chosen.moved == covered_clusters(disk, job.chosen.plan)
        and job.progress.moved == used_below(disk, header.layout, job.progress.next_slot)
    }
  }

  if header.update is not none { fail Damage.half_updated }
  if header.growth is some(growth) and growth.stage is :patching(journal) {
    if requested is some(size) and size != growth.disk_size {
      fail Refusal.unfinished(growth.disk_size)
    }

    // All the clusters in use lie before the journal, so only free ones can be missing after it.
    if file.size() - journal.size < journal.start { fail Damage.cut_short }

    return :finish(growth, journal)
  }

  soundness.verify(file, header)

  disk_size = choose_size(header, file.size(), requested)
  preview = Preview.of_volume(file, header, disk_size)
  if preview.is_disk_filled() {
    return if header.growth is none { :nothing } else { :call_off(disk_size) }
  }

  chosen = preview.choice() else fail Refusal.no_room_for_journal
  progress = if header.growth is some(growth) and growth.disk_size == disk_size {
    confirmed_progress(file, chosen.plan, growth.moved)
  } else {
    Progress {}
  }

  :grow(Job { preview, chosen, disk_size, progress })
}

// Returns a size that `survey` accepts, and whose plan adds at least this many clusters. Returns
// none if the format runs out of numbers first.
pub fn size_that_adds(file: io.File, header: Header, clusters: Int) -> Size? {
  claim never uses files except [files.read]
  claim if succeeds and result is some(size) {
    last Preview.of_volume(_, previewed, disk_size) returned preview
      and previewed == header
      and disk_size == size
      and preview.choice() is some(chosen)
      and chosen.plan.target.cluster_count >= header.layout.cluster_count + clusters
  }

  layout = header.layout
  if clusters > max_clusters - layout.cluster_count { return none }

  // The margin is for the larger table and the journal, so only a preview can tell if it's enough.
  image_size = file.size()
  var margin = layout.cluster_size
  loop {
    size = max(layout.end() + clusters * layout.cluster_size + margin, image_size)
    if Preview.of_volume(file, header, size).choice() is some(chosen) {
      if chosen.plan.target.cluster_count >= layout.cluster_count + clusters { return size }
    } else if largest(size, layout.cluster_size)?.cluster_count == max_clusters {
      return none
    }

    margin *= 4
  }
}

// With no size requested, the volume grows to fill its image. After an interruption, the image's
// size is only what that run left, so the size that it aimed for counts too, and a smaller one may
// be chosen.
fn choose_size(header: Header, image_size: Size, requested: Size?) -> Size {
  (smallest, usual) = match header.growth {
    none => (image_size, image_size)
    some(growth) => (header.layout.end(), max(growth.disk_size, image_size))
  }

  size = requested else usual
  if size < smallest { fail Refusal.would_shrink(smallest) }
  size
}

// The copies lie outside the volume, where they're lost if someone trims the image between runs. So
// they only count if they still match their originals.
fn confirmed_progress(file: io.File, plan: Plan, recorded: Size) -> Progress {
  claim every disk: List<u8> {
    if succeeds and reads_agree(disk) {
      result.moved == used_below(disk, plan.source, result.next_slot)
    }
  }

  var moves = Moves(file, plan), progress = Progress {}
  while progress.moved < recorded and moves.next_run() is some(run) {
    invariant moves.plan == plan and moves.next_slot == progress.next_slot
    invariant every disk: List<u8> {
      if reads_agree(disk) {
        moves.matches(disk) and progress.moved == used_below(disk, plan.source, progress.next_slot)
      }
    }

    size = run.length * plan.source.cluster_size
    original = file.read_exact(plan.source.slot_offset(run.first), size)
    if file.read_exact(plan.destination(run.first), size) != original { return Progress {} }
    progress = Progress { next_slot: moves.next_slot, moved: progress.moved + run.length }
  }

  progress
}
