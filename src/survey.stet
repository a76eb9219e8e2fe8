// Decides what `grow` has to do, without writing anything. `preview` prints the same decision.

import io
import ./header { Header }
import ./preview { Estimate, Preview }
import ./soundness

pub type Work = nothing | grow(Job)

pub data Job { preview: Preview, chosen: Estimate, disk_size: Size }

pub type Refusal = would_shrink(Size) | no_room_for_journal

pub Refusal is Shown {
  fn text(self) -> LogLine {
    match self {
      :would_shrink(size) => "the disk has {size} bytes, and can't be made smaller"
      :no_room_for_journal => "the added space can't hold the journal, so choose a larger size"
    }
  }
}

// With no size requested, the volume grows to fill its image.
pub fn survey(file: io.File, header: Header, requested: Size?) -> Work {
  soundness.verify(file, header)

  disk_size = requested else file.size()
  if disk_size < file.size() { fail Refusal.would_shrink(file.size()) }

  preview = Preview.of_volume(file, header, disk_size)
  if preview.is_disk_filled() { return :nothing }
  chosen = preview.choice() else fail Refusal.no_room_for_journal
  :grow(Job { preview, chosen, disk_size })
}
