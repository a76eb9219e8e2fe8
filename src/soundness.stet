// Looks for the damage that growing a volume could make worse, in a fixed amount of memory.

import io
import ./allocation { TableReader }
import ./catalog
import ./damage { Damage }
import ./entries { Chain, Entry }
import ./header { Header }

// Returns how many clusters are in use.
pub fn verify(file: io.File, header: Header) -> ignorable Int {
  layout = header.layout
  if file.size() < layout.end() { fail Damage.cut_short }

  var links = TableReader(file, layout), used = 0, next_slot = 0
  while links.next_used(next_slot, layout.cluster_count) is some(slot) {
    used += 1
    next_slot = slot + 1
  }

  catalog_end = last_cluster(edit links, header.catalog)
  var owned = header.catalog.size.ceil_div(layout.cluster_size)
  catalog.each_record(file, header, record => {
    // Chains that meet stay together, so two that share any cluster share their last.
    if last_cluster(edit links, record.contents) == catalog_end { fail Damage.shared_clusters }
    owned += record.contents.size.ceil_div(layout.cluster_size)
    if owned > used { fail Damage.shared_clusters }
  })

  if owned < used { fail Damage.lost_clusters }
  used
}

fn last_cluster(edit links: TableReader, chain: Chain) -> Entry? {
  links.each_run(chain, chain.size, (_, _) => {})
}
