// Builds the target's table from the source's, a page at a time.

import io
import ./allocation {
  Page, TableReader, blank_page, entry_in, is_blank, page_entries, page_holds_entry, page_offset,
  page_size, slots_in,
}
import ./entries { Entry, free, lowest_cluster, unpacked }
import ./image { reads_agree }
import ./layout { Count, table_start }
import ./plan { Plan }

// What the target's table should have for one of its slots: the link of the cluster that ends up
// there. It's free for a slot that's added, and for an entry that has no slot.
spec fn planned_entry(disk: [u8], plan: Plan, slot: Int) -> Int {
  if not (0 <= slot < plan.target.cluster_count) { return free }
  old_slot = plan.old_slot(slot) else return free
  entry = entry_in(disk, plan.source, old_slot)
  if plan.source.has_cluster(entry) { plan.relink(entry) } else { entry }
}

// Whether `bytes` has each planned entry of this page, from `start` on.
spec fn has_planned_page(disk: [u8], plan: Plan, page: Page, bytes: [u8], start: Int) -> Bool {
  every index in 0..page_entries {
    if (index + 1) * plan.target.width() <= page_size(plan.target, page) * 8 {
      unpacked(bytes, start, plan.target.width(), index)
        == planned_entry(disk, plan, page * page_entries + index - plan.target.retired)
    }
  }
}

spec fn is_planned_free(disk: [u8], plan: Plan, page: Page) -> Bool {
  every index in 0..page_entries {
    planned_entry(disk, plan, page * page_entries + index - plan.target.retired) == free
  }
}

// Whether the page is right already, in the old table or in the zeros past the old volume.
spec fn needs_no_patch(disk: [u8], plan: Plan, page: Page) -> Bool {
  at = page_offset(plan.target, page)
  if at >= plan.source.end() {
    has_planned_page(disk, plan, page, [], 0)  // reading past the end of these gives zeros
  } else {
    at + page_size(plan.target, page) <= plan.source.table_end()
      and has_planned_page(disk, plan, page, disk, at)
  }
}

// Calls `visit` with the offset and the new bytes of each page that changes.
pub fn each_patch<E>(file: io.File, plan: Plan, visit: fn(Size, [u8]) fails E) {
  // Each patch is a whole page of planned entries, in its own place.
  claim before visit_page(page, at, packed, _) {
    at == page_offset(plan.target, page)
      and packed.size == page_size(plan.target, page)
      and every disk: List<u8> {
        if reads_agree(disk) { has_planned_page(disk, plan, page, packed, 0) }
      }
  }

  // No page that needs a patch goes without.
  claim every disk: List<u8> {
    if succeeds and reads_agree(disk) {
      every page: Page {
        page_offset(plan.target, page) == plan.target.table_end() or is_done(disk, plan, page)
      }
    }
  }

  Plan { source, target } = plan
  var links = TableReader(file, source), page = 0
  while page_offset(target, page) < target.table_end() {
    invariant links.layout == source
    invariant every disk: List<u8> {
      if reads_agree(disk) {
        links.matches(disk) and every earlier in 0..page { is_done(disk, plan, earlier) }
      }
    }

    packed = new_page(edit links, plan, page)
    if not is_unchanged(file, plan, page, packed) {
      visit_page(page, page_offset(target, page), packed, visit)
    }

    page += 1
  }
}

spec fn is_done(disk: [u8], plan: Plan, page: Page) -> Bool {
  needs_no_patch(disk, plan, page) or visit_page(page) returned _
}

// A claim can't name the calls of a parameter, so it names these.
fn visit_page<E>(_page: Page, at: Size, packed: [u8], visit: fn(Size, [u8]) fails E) {
  visit(at, packed)
}

// Only the old table is compared, so that junk in a free cluster can't change a plan's cost.
fn is_unchanged(file: io.File, plan: Plan, page: Page, packed: [u8]) -> Bool {
  proved require packed.size == page_size(plan.target, page)

  claim every disk: List<u8> {
    if succeeds and result and reads_agree(disk) and has_planned_page(disk, plan, page, packed, 0) {
      needs_no_patch(disk, plan, page)
    }
  }

  at = page_offset(plan.target, page)
  if at >= plan.source.end() { return is_blank(packed) }
  at + packed.size <= plan.source.table_end() and file.read_exact(at, packed.size) == packed
}

// Builds a page of the target's table from the source's `links`.
fn new_page(edit links: TableReader, plan: Plan, page: Page) -> List<u8> {
  proved require links.layout == plan.source

  claim links.layout == plan.source
  claim if succeeds { result.size == page_size(plan.target, page) }
  claim every disk: List<u8> {
    if succeeds and reads_agree(disk) and (old links).matches(disk) {
      links.matches(disk) and has_planned_page(disk, plan, page, result, 0)
    }
  }

  var packed = blank_page(plan.target, page)
  if is_surely_free(edit links, plan, page) { return packed }

  (width, retired) = (plan.target.width(), plan.target.retired)
  (first, end) = slots_in(plan.target, page)
  for slot in first..end {
    invariant every disk: List<u8> {
      if reads_agree(disk) and (old links).matches(disk) {
        links.matches(disk) and every index in 0..page_entries {
          if (index + 1) * width <= packed.size * 8 {
            unpacked(packed, 0, width, index)
              == if page * page_entries + index - retired < slot {
                planned_entry(disk, plan, page * page_entries + index - retired)
              } else {
                free
              }
          }
        }
      }
    }

    entries.store(
      edit packed,
      width,
      (retired + slot) % page_entries,
      new_entry(edit links, plan, slot),
    )
  }

  packed
}

fn new_entry(edit links: TableReader, plan: Plan, slot: Count) -> Entry {
  proved require links.layout == plan.source

  claim links.layout == plan.source
  claim every disk: List<u8> {
    if succeeds and reads_agree(disk) and (old links).matches(disk) {
      links.matches(disk) and result == planned_entry(disk, plan, slot)
    }
  }

  old_slot = plan.old_slot(slot) else return free
  plan.relink(links.entry(plan.source.first_number() + old_slot))
}

// Most pages of a large table are free, and needn't be built entry by entry.
fn is_surely_free(edit links: TableReader, plan: Plan, page: Page) -> Bool {
  proved require links.layout == plan.source

  claim links.layout == plan.source
  claim every disk: List<u8> {
    if succeeds and reads_agree(disk) and (old links).matches(disk) {
      links.matches(disk) and (not result or is_planned_free(disk, plan, page))
    }
  }

  (first, end) = slots_in(plan.target, page)
  if first == end { return true }

  old_first = plan.old_slot(first) else return true
  old_last = plan.old_slot(end - 1) else return false

  // The slots were neighbors in the source too, unless the rotation wraps within this page.
  old_first <= old_last and links.next_used(old_first, old_last + 1) is none
}

// Once a cluster's page has been written, the new table leads from it to the same cluster as
// before.
pub proof fn chains_are_kept(disk: [u8], grown: [u8], plan: Plan, slot: Count, packed: [u8]) {
  require slot < plan.source.cluster_count

  spec page = (plan.target.retired + plan.new_slot(slot)) / page_entries
  spec link = entry_in(disk, plan.source, slot)
  claim if packed.size == page_size(plan.target, page)
      and has_planned_page(disk, plan, page, packed, 0)
      and appears_at(grown, packed, page_offset(plan.target, page))
      and (link < lowest_cluster or plan.source.has_cluster(link)) {
    entry_in(grown, plan.target, plan.new_slot(slot)) == plan.relink(link)
  } by {
    page_holds_entry(grown, plan.target, page, packed, plan.new_slot(slot))
  }
}
