import system { FakeDisk }

with Fs, Disk, FileInfo, FileControl = FakeDisk.new()

// Its numbers are 12 to 1311, and its table ends a third of the way through its second page.
const sample = Layout { cluster_size: 512, table_clusters: 4, retired: 10, cluster_count: 1300 }

fn runs(links: [(Int, Int)], chain: Chain, max_bytes: Size = 4096) -> List<(Int, Int)> {
  file = io.open_to_write("disk")
  next = Map.of(links, link => link)
  for page in 0..2 {
    packed = build_page(sample, page, slot => next.get(slot + 12) else free)
    file.write_at(page_offset(sample, page), packed)
  }

  expect file.size() == sample.table_end()
  var found = List<(Int, Int)>(), reader = TableReader(file, sample)
  reader.each_run(chain, max_bytes, (first, size) => found.push((first, size)))
  found
}

test "neighbors form one run, even across pages, up to the limit" {
  links = [(1025, 1026), (1026, 1027), (1027, 12), (12, 1311), (1311, end_of_chain)]
  chain = Chain { first: 1025, size: 2049 }
  expect runs(links, chain) == [(1025, 1536), (12, 512), (1311, 1)]
  expect runs(links, chain, 1024) == [(1025, 1024), (1027, 512), (12, 512), (1311, 1)]
  expect runs(links, Chain { first: end_of_chain, size: 0 }).is_empty()
}

test "a chain has to end just where its size says" {
  links = [(20, 21), (21, end_of_chain), (30, 31), (31, 30), (40, 41)]
  (first, size) = each((20, 512), (20, 1025), (20, 0), (30, 5000), (30, 1 << 50), (40, 600), (5, 1))
  expect runs(links, Chain { first, size }) fails Damage.broken_chain
}

test "a link to a retired number, or past the last, is refused" {
  expect runs([(20, each(2, 11, 1312))], Chain { first: 20, size: 600 }) fails Damage.stray_link
}

test "the next used slot is found on either side of a page's edge" {
  used = each(0, 1013, 1014, 1015, 1299)
  _ = runs([(used + 12, end_of_chain)], Chain { first: used + 12, size: 1 })
  file = io.open("disk")
  var reader = TableReader(file, sample)
  expect reader.next_used(0, 1300) == used
  expect reader.next_used(0, used) is none and reader.next_used(used + 1, 1300) is none
}
