// The entries of an allocation table: how wide they are, and how they're packed into bytes.

must not panic

// An entry is one of these two marks, or else the number of the next cluster in its chain.
pub const free = 0
pub const end_of_chain = 1
pub const lowest_cluster = 2

pub const max_clusters = (1 << 32) - lowest_cluster

pub type Entry = Int where 0 <= it < 1 << 32

// The clusters that hold `size` bytes. If that's none, `first` is `end_of_chain`.
pub data Chain { first: Entry, size: Size }

pub const no_chain = Chain { first: end_of_chain, size: 0 }

// The number of bits in an entry.
pub type Width = Int where it is 8 | 12 | 16 | 32

pub const widest_first: [Width; 4] = [32, 16, 12, 8]

// Returns how many clusters can be numbered by entries of this width.
pub table capacity(width: Width) -> Size {
  8    => 254
  12   => 4094
  16   => 65_534
  else => max_clusters
}

// Returns the narrowest width that can number this many clusters.
pub fn width_for(cluster_count: Int) -> Width {
  claim if cluster_count <= max_clusters { cluster_count + lowest_cluster <= 1 << result }
  claim every width: Width {
    if cluster_count + lowest_cluster <= 1 << width { result <= width }
  }

  if cluster_count <= capacity(8) { return 8 }
  if cluster_count <= capacity(12) { return 12 }
  if cluster_count <= capacity(16) { 16 } else { 32 }
}

// The entry with this index, among those that are packed from `start` on, as FORMAT.md has it.
pub spec fn unpacked(bytes: [u8], start: Int, width: Int, index: Int) -> Int {
  claim 0 <= result < 1 << 32

  match width {
    8 => byte_at(bytes, start + index)
    12 if index % 2 == 0 => pair_at(bytes, start + index / 2 * 3) % 4096
    12 => pair_at(bytes, start + index / 2 * 3 + 1) / 16
    16 => pair_at(bytes, start + index * 2)
    else => quad_at(bytes, start + index * 4)
  }
}

pub spec fn byte_at(bytes: [u8], at: Int) -> Int {
  if 0 <= at < bytes.size { bytes[at] } else { 0 }
}

pub spec fn pair_at(bytes: [u8], at: Int) -> Int {
  byte_at(bytes, at) + byte_at(bytes, at + 1) * 256
}

pub spec fn quad_at(bytes: [u8], at: Int) -> Int {
  pair_at(bytes, at) + pair_at(bytes, at + 2) * 65_536
}

pub fn load(packed: [u8], width: Width, index: Size) -> Entry {
  require index < 1 << 32, (index + 1) * width <= packed.size * 8

  claim result == unpacked(packed, 0, width, index)

  match width {
    8 => packed[index]
    12 => {
      at = index * 3 / 2
      (low, high) = (Int(packed[at]), Int(packed[at + 1]))
      if index % 2 == 0 { low + high % 16 * 256 } else { low / 16 + high * 16 }
    }
    16 => packed.load_le16(index * 2)
    else => packed.load_le32(index * 4)
  }
}

pub fn store(edit packed: [u8], width: Width, index: Size, entry: Entry) {
  require index < 1 << 32, (index + 1) * width <= packed.size * 8
  require entry < lowest_cluster + capacity(width)

  // The entry reads back, and no other changes, even one that shares a byte with it.
  claim unpacked(packed, 0, width, index) == entry
  claim every other in 0..1 << 32 {
    if other != index and (other + 1) * width <= packed.size * 8 {
      unpacked(packed, 0, width, other) == unpacked(old packed, 0, width, other)
    }
  }

  match width {
    8 => packed[index] = u8(entry)
    12 => {
      at = index * 3 / 2
      if index % 2 == 0 {
        packed[at] = u8(entry % 256)
        packed[at + 1] = packed[at + 1] / 16 * 16 + u8(entry / 256)
      } else {
        packed[at] = packed[at] % 16 + u8(entry % 16 * 16)
        packed[at + 1] = u8(entry / 16)
      }
    }
    16 => packed.store_le16(index * 2, u16(entry))
    else => packed.store_le32(index * 4, u32(entry))
  }
}
