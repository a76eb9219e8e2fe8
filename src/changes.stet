// What a plan changes in the table and the catalog. The preview counts these patches, and growth
// makes the very same ones.

import io
import ./allocation { TableReader, blank_page, build_page, is_blank, page_offset, slots_in }
import ./catalog
import ./damage { Damage }
import ./entries { Entry, end_of_chain, free }
import ./header { Header }
import ./plan { Plan }

// Calls `visit` with the offset and the new bytes of each part of the table or the catalog that
// changes. It takes the disk past the old volume to be zeros, apart from the moved clusters.
pub fn each_patch<E>(file: io.File, header: Header, plan: Plan, visit: fn(Size, [u8]) fails E) {
  each_table_patch(file, plan, visit)
  catalog.each_relinked_cluster(
    file,
    header,
    first => relink_first(plan, first),
    (number, cells) => {
      visit(plan.target.cluster_offset(plan.relink(number)), cells)
    },
  )
}

fn relink_first(plan: Plan, first: Entry) -> Entry {
  if first != end_of_chain and not plan.source.has_cluster(first) { fail Damage.broken_chain }
  plan.relink(first)
}

fn each_table_patch<E>(file: io.File, plan: Plan, visit: fn(Size, [u8]) fails E) {
  Plan { source, target } = plan
  var links = TableReader(file, source), page = 0
  while page_offset(target, page) < target.table_end() {
    at = page_offset(target, page)
    packed = new_page(edit links, plan, page)

    // Only the old table is compared, so that junk in a free cluster can't change a plan's cost.
    is_unchanged = if at >= source.end() {
      is_blank(packed)
    } else {
      at + packed.size <= source.table_end() and file.read_exact(at, packed.size) == packed
    }

    if not is_unchanged { visit(at, packed) }
    page += 1
  }
}

// Builds a page of the target's table from the source's `links`.
fn new_page(edit links: TableReader, plan: Plan, page: Size) -> List<u8> {
  if is_surely_free(edit links, plan, page) { return blank_page(plan.target, page) }

  build_page(plan.target, page, slot => {
    old_slot = plan.old_slot(slot) else return free
    plan.relink(links.entry(plan.source.first_number() + old_slot))
  })
}

// Most pages of a large table are free, and needn't be built entry by entry.
fn is_surely_free(edit links: TableReader, plan: Plan, page: Size) -> Bool {
  (first, end) = slots_in(plan.target, page)
  if first == end { return true }

  old_first = plan.old_slot(first) else return true
  old_last = plan.old_slot(end - 1) else return false

  // The slots were neighbors in the source too, unless the rotation wraps within this page.
  old_first <= old_last and links.next_used(old_first, old_last + 1) is none
}
