// What a plan has to write. The preview counts these changes, and growth makes the very same ones.

import io
import ./allocation { TableReader, build_page, page_entries, page_offset }
import ./catalog
import ./damage { Damage }
import ./entries { Entry, end_of_chain, free }
import ./header { Header }
import ./image { buffer_size }
import ./layout { Count }
import ./plan { Plan }

// Calls `visit` with the first slot and the length of each run of clusters that has to move. A run
// fits in a buffer.
pub fn each_move<E>(file: io.File, plan: Plan, first_slot: Count, visit: fn(Count, Count) fails E) {
  max_length = buffer_size / plan.source.cluster_size
  var links = TableReader(file, plan.source), slot: Int = first_slot
  while slot < plan.displaced_slots() {
    limit = min(max_length, plan.displaced_slots() - slot)
    var length = 0
    while length < limit and links.is_used(slot + length) { length += 1 }
    if length > 0 { visit(slot, length) }
    slot += max(length, 1)
  }
}

// Calls `visit` with the offset and the new bytes of each part of the table or the catalog that
// changes. It takes the disk past the old volume to be zeros, apart from the moved clusters.
pub fn each_patch<E>(file: io.File, header: Header, plan: Plan, visit: fn(Size, [u8]) fails E) {
  each_table_patch(file, plan, visit)
  catalog.each_relinked_cluster(
    file,
    header,
    first => relink_first(plan, first),
    (number, cells) => {
      visit(plan.target.cluster_offset(plan.relink(number)), cells)
    },
  )
}

fn relink_first(plan: Plan, first: Entry) -> Entry {
  if first != end_of_chain and not plan.source.has_cluster(first) { fail Damage.broken_chain }
  plan.relink(first)
}

fn each_table_patch<E>(file: io.File, plan: Plan, visit: fn(Size, [u8]) fails E) {
  Plan { source, target } = plan
  var links = TableReader(file, source), page = 0
  loop {
    at = page_offset(target, page)
    is_on_new_disk = at >= source.end()
    is_past_old_entries = page * page_entries >= target.retired + source.cluster_count
    if at == target.table_end() or (is_on_new_disk and is_past_old_entries) { break }

    packed = build_page(target, page, slot => {
      old_slot = plan.old_slot(slot) else return free
      plan.relink(links.entry(source.first_number() + old_slot))
    })

    // Only the old table is compared, so that junk in a free cluster can't change a plan's cost.
    is_unchanged = if is_on_new_disk {
      packed.all(byte => byte == 0)
    } else {
      at + packed.size <= source.table_end() and file.read_exact(at, packed.size) == packed
    }

    if not is_unchanged { visit(at, packed) }
    page += 1
  }
}
