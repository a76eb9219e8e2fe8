// Looks for damage to a volume's chains and catalog, in a fixed amount of memory.

import io
import splitmix
import ./allocation { TableReader }
import ./catalog
import ./damage { Damage }
import ./entries { Chain, Entry, end_of_chain }
import ./header { Header }

// How many clusters there are in some chains, and a fingerprint of their last ones, in any order.
type Tally { clusters: Int = 0, ends: u64 = 0 }

// No two numbers mix alike, so one wrong end always shows. Several cancel out once in 2^64 times.
fn Tally.add_end(edit self, number: Int) { @ends = @ends +% splitmix.mix(u64(number)) }

// Returns how many clusters are in use.
pub fn verify(file: io.File, header: Header) -> ignorable Int {
  layout = header.layout
  if file.size() < layout.end() { fail Damage.cut_short }

  var links = TableReader(file, layout), owned = Tally {}
  used = tally_table(edit links)
  catalog_end = owned.add_chain(edit links, header.catalog)
  catalog.each_record(file, header, record => {
    // Chains that meet stay together, so two that share any cluster share their last. Growth
    // rewrites the catalog, so that one isn't left to the fingerprint.
    end = owned.add_chain(edit links, record.contents)
    if end == catalog_end or owned.clusters > used.clusters { fail Damage.shared_clusters }
  })

  if owned.clusters < used.clusters { fail Damage.lost_clusters }
  if owned.ends != used.ends { fail Damage.shared_clusters }
  used.clusters
}

fn tally_table(edit links: TableReader) -> Tally {
  var tally = Tally {}, next_slot = 0
  while links.next_used(next_slot, links.layout.cluster_count) is some(slot) {
    number = links.layout.first_number() + slot
    tally.clusters += 1
    if links.entry(number) == end_of_chain { tally.add_end(number) }
    next_slot = slot + 1
  }

  tally
}

// Returns the chain's last cluster, or none if it's empty.
fn Tally.add_chain(edit self, edit links: TableReader, chain: Chain) -> Entry? {
  end = try links.each_run(chain, chain.size, (_, _) => {})
  @clusters += chain.size.ceil_div(links.layout.cluster_size)
  @add_end(end)
  end
}
