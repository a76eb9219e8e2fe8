// Carries out a plan, in two stages, so that it can be interrupted at any write.
//
// 1. Moving. The displaced clusters and a journal of patches are written past the end of the old
//    volume, which stays whole.
// 2. Patching. One change of the header switches to the new layout, and names the journal. That's
//    replayed, and a last change of the header forgets it.

import io
import ./changes { each_move, each_patch }
import ./entries { Chain }
import ./header { Growth, Header, Journal }
import ./image
import ./journal { Writer, replay }
import ./plan { Plan }
import ./survey { Job, Work }

// Returns how many clusters were moved.
pub fn carry_out(file: io.File, header: Header, work: Work) -> Size {
  match work {
    :nothing => {
      // An earlier run may have been stopped before both copies of its last header were durable.
      image.write_header(file, Header { ..header, growth: none })
      0
    }
    :grow(job) => {
      (moved, journal) = prepare(file, header, job)
      finish(file, grown(header, job.chosen.plan), job.disk_size, moved, journal)
      moved
    }
    :finish(growth, journal) => {
      finish(file, header, growth.disk_size, growth.moved, journal)
      growth.moved
    }
  }
}

fn grown(header: Header, plan: Plan) -> Header {
  catalog = Chain { ..header.catalog, first: plan.relink(header.catalog.first) }
  Header { layout: plan.target, catalog }
}

// Returns how many clusters it moved, and the journal.
fn prepare(file: io.File, header: Header, job: Job) -> (Size, Journal) {
  plan = job.chosen.plan
  growth = Growth { disk_size: job.disk_size, moved: 0, stage: :moving }
  image.write_header(file, Header { ..header, growth })

  // This clears the added space, so the free part of a large table needn't be written. It also
  // discards whatever an earlier run wrote there and failed to sync.
  file.resize(plan.source.end())
  file.resize(job.disk_size)

  moved = move_clusters(file, plan)
  if moved != job.chosen.moved {
    panic("the clusters that were moved aren't those in the preview")
  }

  (moved, write_journal(file, header, plan))
}

fn move_clusters(file: io.File, plan: Plan) -> Size {
  var buffer = image.new_buffer(), moved = 0
  each_move(file, plan, (slot, length) => {
    edit run = buffer[..length * plan.source.cluster_size]
    image.read_into(file, plan.source.slot_offset(slot), edit run)
    file.write_at(plan.target.slot_offset(plan.new_slot(slot)), run)
    moved += length
  })

  moved
}

fn write_journal(file: io.File, header: Header, plan: Plan) -> Journal {
  var writer = Writer(plan.spare_start())
  each_patch(file, header, plan, (at, patch) => writer.add(file, at, patch))
  writer.finish(file)
}

fn finish(file: io.File, header: Header, disk_size: Size, moved: Size, journal: Journal) {
  // A run that resumes writes this header again, since the one that it read may not be durable.
  growth = Growth { disk_size, moved, stage: :patching(journal) }
  image.write_header(file, Header { ..header, growth })
  replay(file, journal)
  image.write_header(file, Header { ..header, growth: none })
}
