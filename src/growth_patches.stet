// The patches that a growth makes to the table and the catalog. The preview counts them, and growth
// makes the very same ones.

import io
import ./header { Header }
import ./new_catalog
import ./new_table
import ./plan { Plan }

// Calls `visit` with the offset and the new bytes of each part of the table or the catalog that
// changes. It takes the disk past the old volume to be zeros, apart from the moved clusters.
pub fn each_patch<E>(file: io.File, header: Header, plan: Plan, visit: fn(Size, [u8]) fails E) {
  new_table.each_patch(file, plan, visit)
  new_catalog.each_patch(file, header.catalog, plan, visit)
}
