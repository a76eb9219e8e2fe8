// Decides what `grow` has to do, without writing anything. `preview` prints the same decision.

import io
import ./header { Growth, Header, Journal }
import ./preview { Estimate, Preview }
import ./soundness

pub type Work = nothing | grow(Job) | finish(Growth, Journal)

pub data Job { preview: Preview, chosen: Estimate, disk_size: Size }

pub type Refusal = would_shrink(Size) | no_room_for_journal | unfinished(Size)

pub Refusal is Shown {
  fn text(self) -> LogLine {
    match self {
      :would_shrink(size) => "the disk has {size} bytes, and can't be made smaller"
      :no_room_for_journal => "the added space can't hold the journal, so choose a larger size"
      :unfinished(size) => "the growth to {size} bytes has to finish first, so leave out --size"
    }
  }
}

pub fn survey(file: io.File, header: Header, requested: Size?) -> Work {
  if header.growth is some(growth) and growth.stage is :patching(journal) {
    if requested is some(size) and size != growth.disk_size {
      fail Refusal.unfinished(growth.disk_size)
    }

    return :finish(growth, journal)
  }

  soundness.verify(file, header)

  disk_size = choose_size(header, file.size(), requested)
  preview = Preview.of_volume(file, header, disk_size)
  if preview.is_disk_filled() { return :nothing }
  chosen = preview.choice() else fail Refusal.no_room_for_journal
  :grow(Job { preview, chosen, disk_size })
}

// With no size requested, the volume grows to fill its image. After an interruption, the image's
// size is only what that run left, so the size that it aimed for counts too, and a smaller one may
// be chosen.
fn choose_size(header: Header, image_size: Size, requested: Size?) -> Size {
  (smallest, usual) = match header.growth {
    none => (image_size, image_size)
    some(growth) => (header.layout.end(), max(growth.disk_size, image_size))
  }

  size = requested else usual
  if size < smallest { fail Refusal.would_shrink(smallest) }
  size
}
