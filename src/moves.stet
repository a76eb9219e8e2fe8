// The clusters that a plan has to move. The preview counts them, and growth copies the very same
// ones.

import io
import ./allocation { TableReader, is_in_use }
import ./image { buffer_size, reads_agree }
import ./layout { Count, Layout, Run }
import ./plan { Plan }

// How many of the first `end` slots are in use.
pub spec fn used_below(disk: [u8], layout: Layout, end: Int) -> Int {
  opaque

  claim if end == 0 { result == 0 }

  range_list(0, end).count(slot => is_in_use(disk, layout, slot))
}

// Walks through the displaced slots.
pub type Moves { links: TableReader, pub readonly plan: Plan, pub readonly next_slot: Count }
  claim @links.layout == @plan.source and @next_slot <= @plan.displaced_slots()

pub spec fn Moves.matches(self, disk: [u8]) -> Bool { @links.matches(disk) }

pub fn Moves.new(file: io.File, plan: Plan, first_slot: Count = 0) -> Moves {
  require first_slot <= plan.displaced_slots()

  claim result.plan == plan and result.next_slot == first_slot
  claim every disk: List<u8> { result.matches(disk) }

  Moves { links: TableReader(file, plan.source), plan, next_slot: first_slot }
}

// Returns the next of the source's slots that have to move, as many as fit in a buffer together.
pub fn Moves.next_run(edit self) -> Run? {
  claim @plan == old @plan
  claim if succeeds {
    match result {
      some(run) => old @next_slot <= run.first < run.first + run.length == @next_slot
        and run.length * @plan.source.cluster_size <= buffer_size
      none => @next_slot == @plan.displaced_slots()
    }
  }

  // Of the slots that it passes, those in use are just the ones in the run.
  claim every disk: List<u8> {
    if succeeds and reads_agree(disk) and (old self).matches(disk) {
      @matches(disk)
        and (every slot in old @next_slot..@next_slot {
          is_in_use(disk, @plan.source, slot) == (result is some(run) and slot >= run.first)
        })
        and used_below(disk, @plan.source, @next_slot)
          == used_below(disk, @plan.source, old @next_slot) + (result?.length else 0)
    }
  }

  end = @plan.displaced_slots()
  first = @links.next_used(@next_slot, end) else {
    prove every disk: List<u8> {
      if reads_agree(disk) and (old self).matches(disk) {
        used_below(disk, @plan.source, end) == used_below(disk, @plan.source, @next_slot)
      }
    }

    @next_slot = end
    return none
  }

  limit = min(buffer_size / @plan.source.cluster_size, end - first)
  var length = 1
  while length < limit and @links.is_used(first + length) {
    invariant 1 <= length <= limit and @links.layout == @plan.source
    invariant every disk: List<u8> {
      if reads_agree(disk) and (old self).matches(disk) {
        @links.matches(disk)
          and every slot in first..first + length { is_in_use(disk, @plan.source, slot) }
      }
    }

    length += 1
  }

  prove every disk: List<u8> {
    if reads_agree(disk) and (old self).matches(disk) {
      used_below(disk, @plan.source, first + length)
        == used_below(disk, @plan.source, @next_slot) + length
    }
  } by {
    count_run(disk, @plan.source, @next_slot, first, first + length)
  }

  @next_slot = first + length
  Run { first, length }
}

// Free slots add nothing to the count, and each used one after them adds one.
proof fn count_run(disk: [u8], layout: Layout, start: Int, first: Int, end: Int) {
  require 0 <= start <= first <= end
  require every slot in start..end { is_in_use(disk, layout, slot) == (slot >= first) }
  decreases end - start

  claim used_below(disk, layout, end) == used_below(disk, layout, start) + end - first

  if start < end { count_run(disk, layout, start, min(first, end - 1), end - 1) }
}

// How many of the source's clusters are in use, and begin inside the target's table.
pub spec fn covered_clusters(disk: [u8], plan: Plan) -> Int {
  opaque
  range_list(0, plan.source.cluster_count).count(slot => {
    is_in_use(disk, plan.source, slot) and is_covered(plan, slot)
  })
}

spec fn is_covered(plan: Plan, slot: Int) -> Bool {
  plan.source.table_end() + slot * plan.source.cluster_size < plan.target.table_end()
}

pub proof fn displaced_slots_are_the_covered_ones(disk: [u8], plan: Plan) {
  claim used_below(disk, plan.source, plan.displaced_slots()) == covered_clusters(disk, plan)

  count_covered(disk, plan, plan.source.cluster_count)
}

proof fn count_covered(disk: [u8], plan: Plan, end: Int) {
  require 0 <= end
  require every slot in 0..end { is_covered(plan, slot) == (slot < plan.displaced_slots()) }
  decreases end

  claim range_list(0, end)
      .count(slot => is_in_use(disk, plan.source, slot) and is_covered(plan, slot))
    == used_below(disk, plan.source, min(end, plan.displaced_slots()))

  if end > 0 { count_covered(disk, plan, end - 1) }
}
