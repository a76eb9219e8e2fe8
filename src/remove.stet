// Removes a file, or a folder with all that's in it.

import io
import system
import ./catalog { is_at_or_below, record_size }
import ./cursor { Cursor }
import ./entries { Chain, no_chain }
import ./header { Header }
import ./places { CatalogReader, start_of }
import ./update { Summary }

pub type Refusal = missing(Text)

pub Refusal is Shown {
  fn text(self) -> LogLine {
    match self {
      :missing(name) => "{name} isn't in the volume"
    }
  }
}

pub fn remove_name(file: io.File, name: [u8]) -> Summary {
  // It can't resize the image, or make a file outside it.
  claim never uses files except [files.read, io.File.write_at, io.File.sync, Disk.reserve]

  (header, _) = update.ready_volume(file)
  var named_at: Size? = none
  var offset = 0, kept = 0, removed = 0
  catalog.each_record(file, header, record => {
    if record.name == name { named_at = offset }
    size = record_size(record.name.size)
    offset += size
    if not is_at_or_below(record.name, name) {
      kept += size
    } else if record.kind is :file {
      removed += 1
    }
  })

  at = named_at else fail Refusal.missing(system.decode_file_name(name))
  var records = CatalogReader(file, header.layout)
  next = start_of(header.catalog)
  named = records.skip(next, at)
  start = Cursor { old_catalog: header.catalog, progress: :plain(:free_removed(next, named)) }
  finished = Header {
    ..header,
    catalog: if kept == 0 { no_chain } else { Chain { ..header.catalog, size: kept } },
  }

  update.carry_out(file, finished, start)
  Summary { removed, free: update.count_free(file, finished) }
}
