// What a plan changes in the table and the catalog. The preview counts these patches, and growth
// makes the very same ones.

import io
import ./catalog
import ./damage { Damage }
import ./entries { Entry, end_of_chain }
import ./header { Header }
import ./new_table
import ./plan { Plan }

// Calls `visit` with the offset and the new bytes of each part of the table or the catalog that
// changes. It takes the disk past the old volume to be zeros, apart from the moved clusters.
pub fn each_patch<E>(file: io.File, header: Header, plan: Plan, visit: fn(Size, [u8]) fails E) {
  new_table.each_patch(file, plan, visit)
  catalog.each_relinked_cluster(
    file,
    header,
    first => relink_first(plan, first),
    (number, cells) => {
      visit(plan.target.cluster_offset(plan.relink(number)), cells)
    },
  )
}

fn relink_first(plan: Plan, first: Entry) -> Entry {
  if first != end_of_chain and not plan.source.has_cluster(first) { fail Damage.broken_chain }
  plan.relink(first)
}
