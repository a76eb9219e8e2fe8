// The sector that describes a volume. FORMAT.md lists its fields.

must not panic

import crc
import ./cursor { Cursor, Mirror, Place, StoredProgress }
import ./entries { Chain }
import ./layout { ClusterSize, Count, Layout, is_possible }

pub const sector_size = 512
pub type Sector = [u8; sector_size]

const magic = "CHAINVOL"
const repair_bit_at = 76
const checksum_at = sector_size - 4

pub data Header { layout: Layout, catalog: Chain, growth: Growth? = none, update: Update? = none }
  where growth is none or update is none

// The kinds of unfinished work. The header stores each as its position here, counting from 0.
type Unfinished = nothing | moving | patching | update | mirror

// A growth that has begun and not finished.
pub data Growth { disk_size: Size, moved: Size, stage: Stage }

pub type Stage =
  | moving             // the header still describes the old volume, which is whole
  | patching(Journal)  // it describes the new one, which is whole once the journal is replayed

// Where a finished journal lies.
pub data Journal { start: Size, size: Size, checksum: u32 }

// A put or a remove that has begun and not finished. The header has the catalog that it will leave.
// The journal holds its latest step, and the cursor says where the next one starts.
pub data Update { cursor: Cursor, journal: Journal }

pub fn Header.encode(self, repair_bit: Bool = false) -> Sector {
  claim Header.decode(result) == self

  var sector = @fields()
  sector[repair_bit_at] = u8(Int(repair_bit))
  sector.store_le32(checksum_at, checksum(sector))
  sector
}

// Returns none unless the sector is a whole header, of a volume that could exist.
pub fn Header.decode(sector: Sector) -> Header? {
  if not sector.starts_with(magic) or sector.load_le32(checksum_at) != checksum(sector) {
    return none
  }

  from_fields(sector)
}

// Returns none unless the sector is a whole header.
pub fn repair_bit_of(sector: Sector) -> Bool? {
  Header.decode(sector).map(_ => sector[repair_bit_at] != 0)
}

fn checksum(sector: Sector) -> u32 { crc.crc32(0, sector[..checksum_at]) }

fn Header.fields(self) -> Sector {
  claim from_fields(result) == self

  var sector = [u8(0); sector_size]
  sector[..8].copy_from(magic)
  sector.store_le32(8, u32(@layout.cluster_size))
  sector.store_le32(12, u32(@layout.table_clusters))
  sector.store_le32(16, u32(@layout.retired))
  sector.store_le32(20, u32(@layout.cluster_count))
  sector.store_le32(24, u32(@catalog.first))
  sector.store_le64(28, u64(@catalog.size))
  sector.store_le32(36, u32(Int(@unfinished())))
  if @update is some(update) {
    store_journal(edit sector, update.journal)
    store_cursor(edit sector, update.cursor)
    spec stored = update.cursor.progress.stored()
    prove stored_progress_in(sector, stored.mirror) == stored
    prove stored.mirror is none or mirror_in(sector) == stored.mirror
    prove journal_in(sector) == update.journal
    prove update_in(sector, stored.mirror) == update
    return sector
  }

  growth = @growth else return sector

  sector.store_le64(40, u64(growth.disk_size))
  sector.store_le64(48, u64(growth.moved))
  if growth.stage is :patching(journal) { store_journal(edit sector, journal) }
  sector
}

fn Header.unfinished(self) -> Unfinished {
  if @update is some(update) {
    return if update.cursor.progress is :plain(_) { :update } else { :mirror }
  }

  growth = @growth else return :nothing
  if growth.stage is :moving { :moving } else { :patching }
}

fn store_journal(edit sector: Sector, journal: Journal) {
  sector.store_le64(56, u64(journal.start))
  sector.store_le64(64, u64(journal.size))
  sector.store_le32(72, journal.checksum)
}

fn store_cursor(edit sector: Sector, cursor: Cursor) {
  stored = cursor.progress.stored()
  sector.store_le32(80, stored.phase)
  sector.store_le32(84, u32(cursor.old_catalog.first))
  sector.store_le64(88, u64(cursor.old_catalog.size))
  sector.store_le32(96, u32(cursor.chain.first))
  sector.store_le64(100, u64(cursor.chain.size))
  sector.store_le32(108, u32(stored.next.cluster))
  sector.store_le64(112, u64(stored.next.offset))
  sector.store_le32(120, u32(stored.other.cluster))
  sector.store_le64(124, u64(stored.other.offset))
  sector.store_le64(132, u64(stored.copying))
  mirror = stored.mirror else return

  sector.store_le64(140, u64(mirror.appended_at))
  top = mirror.top else return

  sector.store_le32(148, 1)
  sector.store_le32(152, u32(top.cluster))
  sector.store_le64(156, u64(top.offset))
}

fn from_fields(sector: Sector) -> Header? {
  cluster_size = try ClusterSize.of(sector.load_le32(8))
  table_clusters = try Count.of(sector.load_le32(12))
  retired = try Count.of(sector.load_le32(16))
  cluster_count = try Count.of(sector.load_le32(20))
  if not is_possible(cluster_size, table_clusters, retired, cluster_count) { return none }

  header = Header {
    layout: Layout { cluster_size, table_clusters, retired, cluster_count },
    catalog: Chain { first: sector.load_le32(24), size: try size_at(sector, 28) },
  }

  match try Unfinished.all.get(sector.load_le32(36)) {
    :nothing => header
    :moving => Header { ..header, growth: try growth_in(sector, :moving) }
    :patching => Header {
      ..header,
      growth: try growth_in(sector, :patching(try journal_in(sector))),
    }
    :update => Header { ..header, update: try update_in(sector, none) }
    :mirror => Header { ..header, update: try update_in(sector, try mirror_in(sector)) }
  }
}

fn growth_in(sector: Sector, stage: Stage) -> Growth? {
  Growth { disk_size: try size_at(sector, 40), moved: try size_at(sector, 48), stage }
}

fn journal_in(sector: Sector) -> Journal? {
  Journal {
    start: try size_at(sector, 56),
    size: try size_at(sector, 64),
    checksum: sector.load_le32(72),
  }
}

fn update_in(sector: Sector, mirror: Mirror?) -> Update? {
  stored = try stored_progress_in(sector, mirror)
  cursor = Cursor {
    old_catalog: Chain { first: sector.load_le32(84), size: try size_at(sector, 88) },
    chain: Chain { first: sector.load_le32(96), size: try size_at(sector, 100) },
    progress: try stored.progress(),
  }

  Update { cursor, journal: try journal_in(sector) }
}

fn stored_progress_in(sector: Sector, mirror: Mirror?) -> StoredProgress? {
  StoredProgress {
    phase: sector.load_le32(80),
    next: Place { cluster: sector.load_le32(108), offset: try size_at(sector, 112) },
    other: Place { cluster: sector.load_le32(120), offset: try size_at(sector, 124) },
    copying: try size_at(sector, 132),
    mirror,
  }
}

fn mirror_in(sector: Sector) -> Mirror? {
  top = Place { cluster: sector.load_le32(152), offset: try size_at(sector, 156) }
  Mirror {
    appended_at: try size_at(sector, 140),
    top: if sector.load_le32(148) == 0 { none } else { top },
  }
}

fn size_at(sector: Sector, at: u8) -> Size? { Size.of(sector.load_le64(at)) }
