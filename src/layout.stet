// Where the parts of a volume lie on its disk: the header, the table, and then the clusters.
//
// A cluster has a *number*, which is what links hold, and a *slot*, which is its place among the
// clusters, counting from 0.

must not panic

import ./entries { Width, capacity, lowest_cluster, max_clusters, width_for }

pub const table_start = 8192

pub type ClusterSize = Int
  where 512 <= it <= 65_536 and it.is_power_of_two(), "must be a power of two from 512 to 65536"

pub type Count = Int where 0 <= it <= max_clusters

pub data Layout {
  cluster_size: ClusterSize,
  table_clusters: Count,  // the table's size, measured in clusters
  retired: Count,         // how many of the lowest numbers no longer have a cluster
  cluster_count: Count,
} where is_possible(cluster_size, table_clusters, retired, cluster_count)

// Some neighboring slots.
pub data Run { first: Count, length: Count }

// Whether every number fits in an entry, and has an entry in the table.
pub fn is_possible(
  cluster_size: ClusterSize,
  table_clusters: Count,
  retired: Count,
  cluster_count: Count,
) -> Bool {
  width = width_for(cluster_count)
  cluster_count > 0
    and retired + cluster_count <= capacity(width)
    and (retired + cluster_count) * width <= table_clusters * cluster_size * 8
}

// The width isn't stored, so it can't be any wider than the cluster count requires.
pub fn Layout.width(self) -> Width { width_for(@cluster_count) }

pub fn Layout.first_number(self) -> Size { lowest_cluster + @retired }

pub fn Layout.has_cluster(self, number: Int) -> Bool {
  @first_number() <= number < @first_number() + @cluster_count
}

pub fn Layout.slot_offset(self, slot: Count) -> Size {
  table_start + (@table_clusters + slot) * @cluster_size
}

pub fn Layout.cluster_offset(self, number: Int) -> Size {
  require @has_cluster(number)

  @slot_offset(number - @first_number())
}

pub fn Layout.table_end(self) -> Size { @slot_offset(0) }
pub fn Layout.end(self) -> Size { @slot_offset(@cluster_count) }

// Returns how many clusters' worth of space a disk has for the table and the clusters together.
pub fn room_on(disk_size: Size, cluster_size: ClusterSize) -> Size {
  if disk_size < table_start { 0 } else { (disk_size - table_start) / cluster_size }
}

// Returns the size in clusters of the smallest table that has this many entries.
pub fn table_for(entry_count: Count, width: Width, cluster_size: ClusterSize) -> Count {
  claim (result - 1) * cluster_size * 8 < entry_count * width <= result * cluster_size * 8

  (entry_count * width).ceil_div(cluster_size * 8)
}

// Returns the layout that has the most clusters, among those that fit on the disk with a table of
// at least `min_table` clusters. It has no retired numbers.
pub fn largest(disk_size: Size, cluster_size: ClusterSize, min_table: Count = 0) -> Layout? {
  claim if result is some(layout) {
    layout.end() <= disk_size
      and layout.table_clusters >= min_table
      and layout.cluster_size == cluster_size
      and layout.retired == 0
  }

  // No layout that fits has more clusters, so it's only none if none fits.
  claim every other: Layout {
    if other.cluster_size == cluster_size
        and other.table_clusters >= min_table
        and other.end() <= disk_size {
      result is some(layout) and layout.cluster_count >= other.cluster_count
    }
  }

  room = room_on(disk_size, cluster_size)
  cluster_bits = cluster_size * 8
  for width in entries.widest_first {
    // Each cluster takes its own bits, and those of its entry.
    fitting = min(room * cluster_bits / (cluster_bits + width), room - min_table)
    cluster_count = min(fitting, capacity(width))

    // A wider table can leave so few clusters that narrower entries would do after all.
    if cluster_count > 0 and width_for(cluster_count) == width {
      table_clusters = max(table_for(cluster_count, width, cluster_size), min_table)
      return Layout { cluster_size, table_clusters, retired: 0, cluster_count }
    }
  }

  none
}
