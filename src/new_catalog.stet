// Relinks the first cluster in each of the catalog's records, one cluster of records at a time.

import io
import ./allocation { TableReader, entry_in }
import ./catalog { Head, cell_size, record_size }
import ./damage { Damage }
import ./entries { Chain, Entry, byte_at, end_of_chain, pair_at, quad_at }
import ./image { reads_agree }
import ./layout { Layout }
import ./plan { Plan }

// Where the head after the one at `at` begins. FORMAT.md has the sizes.
spec fn next_head(cells: [u8], at: Int) -> Int {
  claim result >= at + 16 and (result - at) % 16 == 0

  at + 16 + (pair_at(cells, at + 6) + 15) / 16 * 16
}

// Where the first head at or after `at` begins, if the first of all is at `first`.
spec fn head_from(cells: [u8], first: Int, at: Int) -> Int {
  decreases at - first
  claim result >= at and result >= first and (result - first) % 16 == 0

  if first >= at { first } else { head_from(cells, next_head(cells, first), at) }
}

spec fn is_head(cells: [u8], first: Int, at: Int) -> Bool { head_from(cells, first, at) == at }

// Whether a cell is as the plan has it. A head has its first cluster relinked, and no other byte
// changes.
spec fn is_planned_cell(plan: Plan, cells: [u8], first_head: Int, patched: [u8], at: Int) -> Bool {
  link = quad_at(cells, at)
  is_relinked = is_head(cells, first_head, at) and plan.source.has_cluster(link)
  quad_at(patched, at) == (if is_relinked { plan.relink(link) } else { link })
    and every byte in at + 4..at + 16 { byte_at(patched, byte) == byte_at(cells, byte) }
}

spec fn is_planned(plan: Plan, cells: [u8], first_head: Int, patched: [u8]) -> Bool {
  opaque
  patched.size == cells.size and every at in 0..cells.size {
    at % 16 != 0 or is_planned_cell(plan, cells, first_head, patched, at)
  }
}

// One of the catalog's clusters, as an image has it.
spec data Part { number: Int, cells: List<u8>, first_head: Int }

// Follows the catalog's chain, and its records, to the cluster with this index.
spec fn part_of(disk: [u8], layout: Layout, chain: Chain, index: Int) -> Part {
  opaque

  decreases index

  if index <= 0 { return part_at(disk, layout, chain.first, chain.size, 0) }

  last = part_of(disk, layout, chain, index - 1)
  number = entry_in(disk, layout, last.number - layout.first_number())
  first_head = head_from(last.cells, last.first_head, last.cells.size) - last.cells.size
  part_at(disk, layout, number, chain.size - index * layout.cluster_size, first_head)
}

spec fn part_at(disk: [u8], layout: Layout, number: Int, left: Int, first_head: Int) -> Part {
  start = layout.table_end() + (number - layout.first_number()) * layout.cluster_size
  end = start + min(left, layout.cluster_size)
  cells = if 0 <= start <= end <= disk.size { disk[start..end] } else { [] }
  Part { number, cells, first_head }
}

// Calls `visit` with the new offset and the new cells of each cluster that changes.
pub fn each_patch<E>(file: io.File, chain: Chain, plan: Plan, visit: fn(Size, [u8]) fails E) {
  // Each patch is a cluster's planned cells, in the place where that cluster ends up.
  claim before visit_part(index, at, patched, _) {
    every disk: List<u8> {
      if reads_agree(disk) {
        part = part_of(disk, plan.source, chain, index)
        slot = part.number - plan.source.first_number()
        0 <= slot < plan.source.cluster_count
          and at == plan.destination(slot)
          and is_planned(plan, part.cells, part.first_head, patched)
      }
    }
  }

  // No cluster that needs a patch goes without.
  claim every disk: List<u8> {
    if succeeds and reads_agree(disk) {
      every index in 0..chain.size.ceil_div(plan.source.cluster_size) {
        is_done(disk, plan, chain, index)
      }
    }
  }

  source = plan.source
  var links = TableReader(file, source), buffer = List.filled(source.cluster_size, u8(0))
  var number = chain.first, head_at = 0
  for index in 0..chain.size.ceil_div(source.cluster_size) {
    invariant links.layout == source and head_at >= 0 and head_at % 16 == 0
    invariant every disk: List<u8> {
      if reads_agree(disk) {
        links.matches(disk)
          and part_of(disk, source, chain, index)
            == part_at(disk, source, number, chain.size - index * source.cluster_size, head_at)
          and every earlier in 0..index { is_done(disk, plan, chain, earlier) }
      }
    }

    if not source.has_cluster(number) { fail Damage.broken_chain }

    edit cells = buffer[..min(source.cluster_size, chain.size - index * source.cluster_size)]
    image.read_into(file, source.cluster_offset(number), edit cells)
    prove every disk: List<u8> {
      if reads_agree(disk) { part_of(disk, source, chain, index).cells == cells }
    }

    (patched, next_head_at) = relinked(plan, cells, head_at)
    if patched != cells {
      visit_part(index, plan.target.cluster_offset(plan.relink(number)), patched, visit)
    }

    (number, head_at) = (links.entry(number), next_head_at - cells.size)
  }
}

spec fn is_done(disk: [u8], plan: Plan, chain: Chain, index: Size) -> Bool {
  part = part_of(disk, plan.source, chain, index)
  is_planned(plan, part.cells, part.first_head, part.cells) or visit_part(index) returned _
}

// A claim can't name the calls of a parameter, so it names these.
fn visit_part<E>(_index: Size, at: Size, patched: [u8], visit: fn(Size, [u8]) fails E) {
  visit(at, patched)
}

// Returns the new cells, and where the first head after them begins.
fn relinked(plan: Plan, cells: [u8], first_head: Size) -> (List<u8>, Size) {
  proved require first_head % 16 == 0

  claim if succeeds {
    cells.size % 16 == 0
      and is_planned(plan, cells, first_head, result.0)
      and result.1 == head_from(cells, first_head, cells.size)
  }

  if cells.size % cell_size != 0 { fail Damage.bad_record }

  var patched = copy cells, at = first_head
  while at < cells.size {
    invariant patched.size == cells.size and at % 16 == 0 and first_head <= at
    invariant every later: Size {
      if later >= min(at, cells.size) {
        head_from(cells, first_head, later) == head_from(cells, at, later)
      }
    }

    invariant every byte in min(at, cells.size)..cells.size { patched[byte] == cells[byte] }
    invariant every done in 0..min(at, cells.size) {
      done % 16 != 0 or is_planned_cell(plan, cells, first_head, patched, done)
    }

    head = Head.decode(cells[at..at + cell_size])
    patched.store_le32(at, u32(relink_first(plan, head.contents.first)))
    at += record_size(head.name_size)
  }

  (patched, at)
}

fn relink_first(plan: Plan, first: Entry) -> Entry {
  if first != end_of_chain and not plan.source.has_cluster(first) { fail Damage.broken_chain }
  plan.relink(first)
}
