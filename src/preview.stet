// Works out what each strategy would cost, and picks the cheaper.

import io
import ./growth_patches { each_patch }
import ./header { Header }
import ./image { reads_agree }
import ./journal
import ./layout { Layout }
import ./moves { Moves, covered_clusters, displaced_slots_are_the_covered_ones, used_below }
import ./plan { Plan, Strategy }

pub data Estimate {
  strategy: Strategy,
  plan: Plan,
  moved: Size,  // how many clusters it moves
  cost: Size,   // how many bytes it writes, apart from headers
}

pub type Option = possible(Estimate) | no_layout | no_room_for_journal

pub data Preview { evacuate: Option, renumber: Option }

// Whether each option is what its own strategy plans for this volume.
pub spec fn Preview.is_for(self, layout: Layout, disk_size: Size) -> Bool {
  is_option_for(@evacuate, :evacuate, layout, disk_size)
    and is_option_for(@renumber, :renumber, layout, disk_size)
}

spec fn is_option_for(option: Option, strategy: Strategy, layout: Layout, disk_size: Size) -> Bool {
  match option {
    :possible(estimate) =>
      estimate.strategy == strategy and strategy.plan(layout, disk_size) == estimate.plan
    :no_layout => strategy.plan(layout, disk_size) is none
    :no_room_for_journal => strategy.plan(layout, disk_size) is not none
  }
}

pub fn Preview.of_volume(file: io.File, header: Header, disk_size: Size) -> Preview {
  claim if succeeds { result.is_for(header.layout, disk_size) }

  // Each plan's count is that of the clusters in use that its table covers.
  claim every disk: List<u8> {
    if succeeds and reads_agree(disk) {
      every option in [result.evacuate, result.renumber] {
        if option is :possible(estimate) { estimate.moved == covered_clusters(disk, estimate.plan) }
      }
    }
  }

  Preview {
    evacuate: consider(:evacuate, file, header, disk_size),
    renumber: consider(:renumber, file, header, disk_size),
  }
}

fn consider(strategy: Strategy, file: io.File, header: Header, disk_size: Size) -> Option {
  claim if succeeds { is_option_for(result, strategy, header.layout, disk_size) }
  claim every disk: List<u8> {
    if succeeds and reads_agree(disk) and result is :possible(estimate) {
      estimate.moved == covered_clusters(disk, estimate.plan)
    }
  }

  plan = strategy.plan(header.layout, disk_size) else return :no_layout
  moved = count_moves(file, plan)
  var journal_bytes = 0, patch_bytes = 0
  each_patch(file, header, plan, (_, patch) => {
    journal_bytes += journal.space_for(patch)
    patch_bytes += patch.size
  })

  if journal_bytes > plan.spare_size() { return :no_room_for_journal }
  cost = moved * plan.source.cluster_size + journal_bytes + patch_bytes
  :possible(Estimate { strategy, plan, moved, cost })
}

fn count_moves(file: io.File, plan: Plan) -> Size {
  claim every disk: List<u8> {
    if succeeds and reads_agree(disk) { result == covered_clusters(disk, plan) }
  }

  prove every disk: List<u8> {
    used_below(disk, plan.source, plan.displaced_slots()) == covered_clusters(disk, plan)
  } by {
    displaced_slots_are_the_covered_ones(disk, plan)
  }

  var moves = Moves(file, plan), moved = 0
  while moves.next_run() is some(run) {
    invariant every disk: List<u8> {
      if reads_agree(disk) {
        moves.matches(disk) and moved == used_below(disk, plan.source, moves.next_slot)
      }
    }

    moved += run.length
  }

  moved
}

pub fn Preview.choice(self) -> Estimate? {
  claim (result is none) == (@evacuate is not :possible(_) and @renumber is not :possible(_))
  claim if result is some(chosen) {
    [@evacuate, @renumber].has(:possible(chosen)) and every option in [@evacuate, @renumber] {
      if option is :possible(other) { chosen.cost <= other.cost }
    }
  }

  match (@evacuate, @renumber) {
    (:possible(first), :possible(second)) => if second.beats(first) { second } else { first }
    (:possible(only), _) | (_, :possible(only)) => only
    else => none
  }
}

fn Estimate.beats(self, other: Estimate) -> Bool {
  if @cost != other.cost { return @cost < other.cost }
  @plan.target.cluster_count > other.plan.target.cluster_count
}

pub fn Preview.is_disk_filled(self) -> Bool { @evacuate is :no_layout and @renumber is :no_layout }
