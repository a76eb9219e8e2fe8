// Carries out a plan, in two stages, so that it can be interrupted at any write.
//
// 1. Moving. The displaced clusters and a journal of patches are written past the end of the old
//    volume, which stays whole.
// 2. Patching. One change of the header switches to the new layout, and names the journal. That's
//    replayed, and a last change of the header forgets it.

import io
import ./allocation { is_in_use }
import ./entries { Chain }
import ./growth_patches { each_patch }
import ./header { Growth, Header, Journal }
import ./image { reads_agree }
import ./journal { Writer, replay }
import ./layout { Run, table_start }
import ./moves { Moves, used_below }
import ./plan { Plan }
import ./survey { Job, Work }

// How many bytes of clusters are moved before the header records them, which takes three syncs.
pub const checkpoint_bytes = 16 << 20

// Returns how many clusters the growth moved, including those of the runs that this one resumes.
pub fn carry_out(
  file: io.File,
  header: Header,
  work: Work,
  checkpoint: Size = checkpoint_bytes,
) -> Size {
  // Nothing is patched until a header that names the journal has been written.
  claim before replay(_, journal) {
    last image.write_header(_, written) returned _ and written.growth?.stage == :patching(journal)
  }

  // Once the moves are done, the headers describe the chosen plan's volume, and lead to its
  // catalog.
  claim before finish(_, switched, _, _, _) {
    if work is :grow(job) {
      switched.layout == job.chosen.plan.target
        and switched.catalog.size == header.catalog.size
        and (not header.layout.has_cluster(header.catalog.first)
          or switched.layout.cluster_offset(switched.catalog.first)
            == job.chosen.plan.destination(header.catalog.first - header.layout.first_number()))
    }
  }

  // A run that has nothing to move never cuts the image below the size that it's meant to have.
  claim before io.File.resize(_, size) {
    match work {
      :nothing => false
      :call_off(disk_size) => size == disk_size
      :finish(growth, _) => size >= growth.disk_size
      :grow(_) => true  // prepare has its own claim
    }
  }

  match work {
    :nothing => {
      // An earlier run may have been stopped before both copies of its last header were durable.
      image.write_header(file, Header { ..header, growth: none })
      0
    }
    :call_off(disk_size) => {
      // Once the header forgets the growth, the image can't be made smaller.
      file.resize(disk_size)
      image.write_header(file, Header { ..header, growth: none })
      0
    }
    :grow(job) => {
      (moved, journal) = prepare(file, header, job, checkpoint)
      finish(file, grown(header, job.chosen.plan), job.disk_size, moved, journal)
      moved
    }
    :finish(growth, journal) => {
      // The image may have been trimmed since the last run.
      file.resize(max(file.size(), growth.disk_size))
      finish(file, header, growth.disk_size, growth.moved, journal)
      growth.moved
    }
  }
}

fn grown(header: Header, plan: Plan) -> Header {
  catalog = Chain { ..header.catalog, first: plan.relink(header.catalog.first) }
  Header { layout: plan.target, catalog }
}

// Returns how many clusters were moved, and the journal.
fn prepare(file: io.File, header: Header, job: Job, checkpoint: Size) -> (Size, Journal) {
  require job.chosen.plan.source == header.layout

  // The old table and clusters are neither overwritten nor cut off, wherever this stops.
  claim before io.File.write_at(_, at, bytes) {
    at + bytes.size <= table_start or at >= header.layout.end()
  }

  // Apart from the headers, that's all that it reads, so its own writes can't change what it finds.
  claim before image.read_into(_, at, buffer) {
    table_start <= at and at + buffer.size <= header.layout.end()
  }

  claim before io.File.read_exact(_, at, size) {
    table_start <= at and at + size <= header.layout.end()
  }

  claim before io.File.resize(_, size) { size >= header.layout.end() }
  claim before image.write_header(_, written) {
    written.layout == header.layout and written.catalog == header.catalog
  }

  claim never uses files except [
    files.read,
    io.File.write_at,
    io.File.resize,
    io.File.sync,
    Disk.reserve,
  ]

  // If the host can't make a file of this size, that shows before anything has changed. And an
  // image that an interrupted run left larger is cut first, or resuming would grow to fill it.
  if file.size() != job.disk_size { file.resize(job.disk_size) }

  record_moves(file, header, job, job.progress.moved)
  clear_added_space(file, job)
  moved = move_clusters(file, header, job, checkpoint)
  if moved != job.chosen.moved {
    panic("the clusters that were moved aren't those in the preview")
  }

  (moved, write_journal(file, header, job.chosen.plan))
}

fn record_moves(file: io.File, header: Header, job: Job, moved: Size) {
  growth = Growth { disk_size: job.disk_size, moved, stage: :moving }
  image.write_header(file, Header { ..header, growth })
}

// Zeroes the disk past the old volume and the recorded moves, so that the free part of a large
// table needn't be written. That also discards whatever an earlier run wrote there and failed to
// sync.
fn clear_added_space(file: io.File, job: Job) {
  (plan, next_slot) = (job.chosen.plan, job.progress.next_slot)
  kept = if next_slot == 0 {
    plan.source.end()
  } else {
    plan.destination(next_slot - 1) + plan.source.cluster_size
  }

  file.resize(kept)
  file.resize(job.disk_size)
}

fn move_clusters(file: io.File, header: Header, job: Job, checkpoint: Size) -> Size {
  spec source = job.chosen.plan.source
  spec first = job.progress.next_slot
  spec end = job.chosen.plan.displaced_slots()

  // It only copies displaced clusters that are in use, and that no earlier run has moved.
  claim never uses files except [files.read, copy_run, record_moves]
  claim before copy_run(_, plan, run, _) {
    plan == job.chosen.plan
      and first <= run.first
      and run.first + run.length <= end
      and every disk: List<u8> {
        if reads_agree(disk) {
          every slot in run.first..run.first + run.length { is_in_use(disk, source, slot) }
        }
      }
  }

  // It copies all of those, and counts them.
  claim every disk: List<u8> {
    if succeeds and reads_agree(disk) {
      result == job.progress.moved + used_below(disk, source, end) - used_below(disk, source, first)
        and every slot in first..end { not is_in_use(disk, source, slot) or was_copied(slot) }
    }
  }

  var buffer = image.new_buffer(), moved = job.progress.moved, unrecorded = 0
  var moves = Moves(file, job.chosen.plan, job.progress.next_slot)
  while moves.next_run() is some(run) {
    invariant moves.plan == job.chosen.plan and first <= moves.next_slot
    invariant every disk: List<u8> {
      if reads_agree(disk) {
        moves.matches(disk)
          and moved
            == job.progress.moved
              + used_below(disk, source, moves.next_slot)
              - used_below(disk, source, first)
          and every slot in first..moves.next_slot {
            not is_in_use(disk, source, slot) or was_copied(slot)
          }
      }
    }

    copy_run(file, moves.plan, run, edit buffer)
    moved += run.length
    unrecorded += run.length * moves.plan.source.cluster_size
    if unrecorded >= checkpoint {
      record_moves(file, header, job, moved)
      unrecorded = 0
    }
  }

  moved
}

spec fn was_copied(slot: Int) -> Bool {
  any copy_run(_, _, run, _) returned _ { run.first <= slot < run.first + run.length }
}

fn copy_run(file: io.File, plan: Plan, run: Run, edit buffer: [u8]) {
  proved require 0 < run.length and run.first + run.length <= plan.displaced_slots()

  // It writes the run's own bytes, and only at their destination.
  claim if succeeds { io.File.write_at returned _ }
  claim before io.File.write_at(_, at, bytes) {
    at == plan.destination(run.first)
      and bytes.size == run.length * plan.source.cluster_size
      and every disk: List<u8> {
        if reads_agree(disk) { appears_at(disk, bytes, plan.source.slot_offset(run.first)) }
      }
  }

  edit clusters = buffer[..run.length * plan.source.cluster_size]
  image.read_into(file, plan.source.slot_offset(run.first), edit clusters)
  file.write_at(plan.destination(run.first), clusters)
}

fn write_journal(file: io.File, header: Header, plan: Plan) -> Journal {
  var writer = Writer(plan.spare_start())
  each_patch(file, header, plan, (at, patch) => {
    // There's no way back from patching, so its space is set aside while the old volume is whole.
    image.reserve(file, at, patch.size)
    writer.add(file, at, patch)
  })

  writer.finish(file)
}

fn finish(file: io.File, header: Header, disk_size: Size, moved: Size, journal: Journal) {
  // Its headers all describe the new volume, and the journal is only forgotten once it's replayed.
  claim before image.write_header(_, written) {
    written.layout == header.layout
      and written.catalog == header.catalog
      and (written.growth?.stage == :patching(journal) or replay(journal: journal) returned _)
  }

  // A run that resumes writes this header again, since the one that it read may not be durable.
  growth = Growth { disk_size, moved, stage: :patching(journal) }
  image.write_header(file, Header { ..header, growth })
  replay(file, journal)
  image.write_header(file, Header { ..header, growth: none })
}
