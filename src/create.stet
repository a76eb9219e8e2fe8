// Makes a new volume.

import io
import ./header { Header }
import ./image
import ./layout { ClusterSize, largest }

pub type Refusal = too_small

pub Refusal is Shown {
  fn text(self) -> LogLine {
    match self {
      :too_small => "that size has no room for a header, a table and a cluster"
    }
  }
}

// Never replaces a file, and leaves none behind if it fails.
pub fn create_volume(path: Path, disk_size: Size, cluster_size: ClusterSize) {
  layout = largest(disk_size, cluster_size) else fail Refusal.too_small
  file = io.create_new(path, replacing: none)
  {
    file.lock()
    file.resize(disk_size)
    image.write_header(file, Header { layout })
    io.sync_parent(path)
  } catch e {
    io.remove(path)
    fail e
  }
}
