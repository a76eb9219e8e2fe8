// Grows and changes a large, badly fragmented volume of many files, and checks the built program's
// memory. It needs GNU time, and fails without it, so that this is never left unmeasured.

import crc
import error
import exec { any_argument }
import io

// A byte for each cluster, or a record for each file, would take the program over this.
const max_kb = 3072

const clusters = 2_000_003  // a prime, so that any stride visits each of them once
const retired = 4_000_000   // enough that renumbering wins the second growth
const files = 150_000
const clusters_per_file = 12
const record_size = 32
const catalog_clusters = files * record_size / 512
const table_size = ((retired + clusters) * 4).round_up(512)

// Chains take their clusters in this order, in which no two that follow each other are neighbors.
fn nth_slot(index: Int) -> Int { index * 7919 % clusters }
fn nth_cluster(index: Int) -> Int { 2 + retired + nth_slot(index) }

// Returns the chain's first cluster.
fn link(edit table: [u8], first_index: Int, length: Int) -> u32 {
  for index in first_index..first_index + length {
    next = if index + 1 < first_index + length { nth_cluster(index + 1) } else { 1 }
    table.store_le32((nth_cluster(index) - 2) * 4, u32(next))
  }

  u32(nth_cluster(first_index))
}

// Follows FORMAT.md. The files hold only zeros, so that the image can be sparse.
fn write_volume() {
  var table = List.filled(table_size, u8(0)), catalog = List<u8>()
  for index in 0..files {
    catalog.put_le32(
      link(edit table, catalog_clusters + index * clusters_per_file, clusters_per_file)
    )
    catalog.put_le16(0)
    catalog.put_le16(16)
    catalog.put_le64(clusters_per_file * 512)
    catalog.extend("page-{index.zero_pad(6)}.html")
  }

  var header = copy "CHAINVOL".bytes
  for field in [512, table_size / 512, retired, clusters] { header.put_le32(u32(field)) }
  header.put_le32(link(edit table, 0, catalog_clusters))
  header.put_le64(u64(catalog.size))
  header.grow_to(508, 0)
  header.put_le32(crc.crc32(0, header))

  disk = io.open_to_write("disk")
  disk.resize(8192 + table_size + clusters * 512)
  for at in [0, 4096] { disk.write_at(at, header) }
  disk.write_at(8192, table)
  for index in 0..catalog_clusters {
    disk.write_at(8192 + table_size + nth_slot(index) * 512, catalog[index * 512..][..512])
  }
}

// Runs a command that has `time` write its peak, and returns what it printed.
fn run_in_little_memory(command: Command) -> Text {
  output = exec.output(command, timeout: 60s)
  peak = io.read_text("peak_kb").trim().to_int() else fail error.other("time wrote no size")
  if peak > max_kb { fail error.other("it took {peak} KB to print {output}") }
  output
}

// Returns the files' names and sizes, once `list` has checked every chain.
fn listing(program: Setting) -> Text {
  output = exec.output("{program} list disk", timeout: 60s, max_output_bytes: 16 << 20)
  output.cut('\n').1 else fail error.other("list printed no files")
}

fn main() {
  // The test runner chose this path, and `time` is meant to run it.
  program = Env.get("PROGRAM") else fail error.other("PROGRAM isn't set")
  write_volume()
  original = listing(program)
  if original.lines().size != files + 1 { fail error.other("the volume lacks some files") }

  for (megabytes, strategy) in [(1100, "evacuate"), (6000, "renumber")] {
    size = megabytes << 20
    forecast = run_in_little_memory(
      "time -f %M -o peak_kb {any_argument(program)} preview disk --size {size}"
    )
    if not forecast.contains("plan:      {strategy}") { fail error.other("it chose {forecast}") }

    log = run_in_little_memory(
      "time -f %M -o peak_kb {any_argument(program)} grow disk --size {size}"
    )
    if not log.starts_with(forecast) or listing(program) != original {
      fail error.other("growing to {size} bytes didn't follow its preview, or changed the files")
    }
  }

  // Every record moves down, and then the page comes back last, in scattered clusters.
  io.save("page", List.filled(clusters_per_file * 512, u8(0)))
  _ = run_in_little_memory(
    "time -f %M -o peak_kb {any_argument(program)} remove disk page-000000.html"
  )
  _ = run_in_little_memory(
    "time -f %M -o peak_kb {any_argument(program)} put disk page --as page-000000.html"
  )
  lines = original.lines()
  if listing(program).lines() != lines[1..files] + [lines[0], lines[files]] {
    fail error.other("removing a page and putting it back changed the other files")
  }

  // One folder is enough here, since freeing all these scattered clusters takes minutes of syncs.
  io.make_folders("site")
  for name in ["kept", "dropped"] { io.copy_file("page", "site/{name}") }
  _ = run_in_little_memory("time -f %M -o peak_kb {any_argument(program)} put disk site --as news")
  io.remove("site/dropped")
  _ = run_in_little_memory(
    "time -f %M -o peak_kb {any_argument(program)} put disk site --as news --mirror"
  )
  added: List<Text> = ["      folder  news", "        6144  news/kept"]
  if listing(program).lines()[..files + 2].join("\n")
      != "{lines[1..files].join("\n")}\n{lines[0]}\n{added.join("\n")}" {
    fail error.other("a mirror of one folder changed the other files")
  }
}
