// The two ways to grow a volume, and where each one puts every cluster.
//
// Both rotate the slots. The clusters that the table grows over go, in order, to just after the
// ones that stay:
//
//   | table | a b c d e f |
//   | table     | c d e f | a b | free …
//
// So a cluster's new place follows from its old one by arithmetic, with no list of moves to keep,
// and no move lands inside the old volume. The plans differ in how they number the slots.

must not panic

import ./entries { Chain, Entry, capacity, lowest_cluster, width_for }
import ./layout { Count, Layout, is_possible, largest, room_on, table_for }

pub type Strategy =
  | evacuate  // retire the displaced clusters' numbers, so that the others keep theirs
  | renumber  // start the numbers again at the table's new end

pub data Plan { source: Layout, target: Layout }
  where source.cluster_size == target.cluster_size
    and source.table_clusters <= target.table_clusters
    and source.cluster_count < target.cluster_count

// Whether `target` is a larger volume that `source` could become on this disk.
pub spec fn is_growth(source: Layout, target: Layout, disk_size: Int) -> Bool {
  target.cluster_size == source.cluster_size
    and target.table_clusters >= source.table_clusters
    and target.cluster_count > source.cluster_count
    and target.end() <= disk_size
}

// Whether `target` leaves no room for a cluster, and retires a number for each that its table
// gains.
spec fn is_evacuation(source: Layout, target: Layout, disk_size: Int) -> Bool {
  disk_size - target.end() < target.cluster_size
    and target.retired - source.retired == target.table_clusters - source.table_clusters
}

// Returns none if this strategy can't add a cluster.
pub fn Strategy.plan(self, source: Layout, disk_size: Size) -> Plan? {
  claim if result is some(plan) { plan.source == source and plan.target.end() <= disk_size }

  // Evacuating changes the number of no cluster that stays where it is.
  claim if self is :evacuate and result is some(plan) {
    every slot in plan.displaced_slots()..source.cluster_count {
      plan.relink(source.first_number() + slot) == source.first_number() + slot
    }
  }

  // Renumbering is possible whenever any larger volume fits, and none that fits is larger.
  claim every other: Layout {
    if self is :renumber and is_growth(source, other, disk_size) {
      result is some(plan) and plan.target.cluster_count >= other.cluster_count
    }
  }

  // The same is true of evacuating, among the volumes that fill the disk and keep the numbers. Its
  // own is one of those.
  claim every other: Layout {
    if self is :evacuate
        and is_growth(source, other, disk_size)
        and is_evacuation(source, other, disk_size) {
      result is some(plan) and plan.target.cluster_count >= other.cluster_count
    }
  }

  claim if self is :evacuate and result is some(plan) {
    is_evacuation(source, plan.target, disk_size)
  }

  target = try match self {
    :evacuate => evacuated(source, disk_size)
    :renumber => largest(disk_size, source.cluster_size, source.table_clusters)
  }

  if target.cluster_count > source.cluster_count { Plan { source, target } } else { none }
}

// Returns none if the retired numbers would force wider entries than the cluster count requires.
fn evacuated(source: Layout, disk_size: Size) -> Layout? {
  claim every other: Layout {
    if is_growth(source, other, disk_size) and is_evacuation(source, other, disk_size) {
      result is some(target) and target.cluster_count >= other.cluster_count
    }
  }

  cluster_size = source.cluster_size
  room = room_on(disk_size, cluster_size)
  prove every other: Layout {
    if is_growth(source, other, disk_size) and is_evacuation(source, other, disk_size) {
      other.table_clusters + other.cluster_count == room
    }
  }

  entry_count = try Count.of(source.retired + room - source.table_clusters)
  needed = table_for(entry_count, width_for(entry_count), cluster_size)
  prove every other: Layout {
    if is_growth(source, other, disk_size) and is_evacuation(source, other, disk_size) {
      other.width() == width_for(entry_count) and other.table_clusters >= needed
    }
  }

  table_clusters = max(needed, source.table_clusters)
  cluster_count = try Count.of(room - table_clusters)
  retired = entry_count - cluster_count
  if not is_possible(cluster_size, table_clusters, retired, cluster_count) { return none }

  Layout { cluster_size, table_clusters, retired, cluster_count }
}

// Returns how many of the source's slots the table grows over, whether or not they're in use.
pub fn Plan.displaced_slots(self) -> Count {
  min(@target.table_clusters - @source.table_clusters, @source.cluster_count)
}

pub fn Plan.new_slot(self, slot: Count) -> Count {
  require slot < @source.cluster_count

  rotate(slot, @displaced_slots(), @source.cluster_count)
}

// Returns none for a slot that growth adds.
pub fn Plan.old_slot(self, slot: Count) -> Count? {
  count = @source.cluster_count
  if slot < count { rotate(slot, count - @displaced_slots(), count) } else { none }
}

fn rotate(slot: Count, front: Count, count: Count) -> Count {
  require slot < count, front <= count

  if slot < front { count - front + slot } else { slot - front }
}

// Returns what an entry of the source's becomes in the target.
pub fn Plan.relink(self, entry: Entry) -> Entry {
  require entry < lowest_cluster or @source.has_cluster(entry)

  claim result < lowest_cluster + capacity(@target.width())
  claim if entry < lowest_cluster { result == entry } else { @target.has_cluster(result) }

  if entry < lowest_cluster { return entry }
  @target.first_number() + @new_slot(entry - @source.first_number())
}

// Returns where on the disk the cluster in one of the source's slots ends up.
pub fn Plan.destination(self, slot: Count) -> Size {
  require slot < @source.cluster_count

  @target.slot_offset(@new_slot(slot))
}

// Returns where the slots that growth adds begin. They hold the journal until it's done.
pub fn Plan.spare_start(self) -> Size { @target.slot_offset(@source.cluster_count) }

pub fn Plan.spare_size(self) -> Size { @target.end() - @spare_start() }

pub proof fn widens_only_when_required(plan: Plan) {
  claim plan.target.width() >= plan.source.width()
  claim (plan.target.width() > plan.source.width())
    == (plan.target.cluster_count + lowest_cluster > 1 << plan.source.width())
}

pub proof fn no_cluster_is_lost_or_doubled(plan: Plan, slot: Count, new_slot: Count) {
  require slot < plan.source.cluster_count

  claim (plan.new_slot(slot) == new_slot) == (plan.old_slot(new_slot) == slot)
}

pub proof fn links_follow_their_clusters(plan: Plan, number: Entry, other: Entry) {
  require plan.source.has_cluster(number), plan.source.has_cluster(other)

  claim plan.target.cluster_offset(plan.relink(number))
    == plan.destination(number - plan.source.first_number())
  claim if other != number { plan.relink(other) != plan.relink(number) }
}

// A link leads to the same bytes of the disk as before, unless the new table covers them. Then it
// leads to a cluster that's clear of the old volume, the new table and the journal.
pub proof fn only_displaced_clusters_move(plan: Plan, number: Entry) {
  require plan.source.has_cluster(number)

  spec old_place = plan.source.cluster_offset(number)
  spec new_place = plan.target.cluster_offset(plan.relink(number))
  claim if old_place >= plan.target.table_end() {
    new_place == old_place
  } else {
    new_place >= plan.source.end()
      and new_place >= plan.target.table_end()
      and new_place + plan.source.cluster_size <= plan.spare_start()
  }
}

// So a run of them can be copied at once.
pub proof fn displaced_neighbors_stay_neighbors(plan: Plan, first: Count, slot: Count) {
  require first <= slot < plan.displaced_slots()

  claim plan.destination(slot) - plan.destination(first)
    == plan.source.slot_offset(slot) - plan.source.slot_offset(first)
}
