// Works out what each strategy would cost, and picks the cheaper.

import io
import ./changes { each_move, each_patch }
import ./header { Header }
import ./journal
import ./plan { Plan, Strategy }

pub data Estimate {
  strategy: Strategy,
  plan: Plan,
  moved: Size,  // how many clusters it moves
  cost: Size,   // how many bytes it writes, apart from headers
}

pub type Option = possible(Estimate) | no_layout | no_room_for_journal

pub data Preview { evacuate: Option, renumber: Option }

pub fn Preview.of_volume(file: io.File, header: Header, disk_size: Size) -> Preview {
  Preview {
    evacuate: consider(:evacuate, file, header, disk_size),
    renumber: consider(:renumber, file, header, disk_size),
  }
}

fn consider(strategy: Strategy, file: io.File, header: Header, disk_size: Size) -> Option {
  plan = strategy.plan(header.layout, disk_size) else return :no_layout
  var moved = 0, journal_bytes = 0, patch_bytes = 0
  each_move(file, plan, 0, (_, length) => { moved += length })
  each_patch(file, header, plan, (_, patch) => {
    journal_bytes += journal.space_for(patch)
    patch_bytes += patch.size
  })

  if journal_bytes > plan.spare_size() { return :no_room_for_journal }
  cost = moved * plan.source.cluster_size + journal_bytes + patch_bytes
  :possible(Estimate { strategy, plan, moved, cost })
}

pub fn Preview.choice(self) -> Estimate? {
  claim (result is none) == (@evacuate is not :possible(_) and @renumber is not :possible(_))
  claim if result is some(chosen) {
    [@evacuate, @renumber].has(:possible(chosen)) and every option in [@evacuate, @renumber] {
      if option is :possible(other) { chosen.cost <= other.cost }
    }
  }

  match (@evacuate, @renumber) {
    (:possible(first), :possible(second)) => if second.beats(first) { second } else { first }
    (:possible(only), _) | (_, :possible(only)) => only
    else => none
  }
}

fn Estimate.beats(self, other: Estimate) -> Bool {
  if @cost != other.cost { return @cost < other.cost }
  @plan.target.cluster_count > other.plan.target.cluster_count
}

pub fn Preview.is_disk_filled(self) -> Bool { @evacuate is :no_layout and @renumber is :no_layout }
