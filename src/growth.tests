import system { FakeDisk }
import ./damage { Damage }
import ./model { Recipe }
import ./on_disk { files_on_disk, grow_disk, header_on_disk, volume }
import ./plan { Strategy }
import ./put { put_source }
import ./remove { remove_name }
import ./survey { Refusal, survey }

with Fs, Disk, FileInfo, FileControl = FakeDisk.new()

fn disk() -> List<u8> { io.read("disk") }

// What it would take to patch every page and every cluster of the catalog, up to the old volume's
// last entry.
fn largest_journal(plan: Plan, catalog_size: Int) -> Int {
  Plan { source, target } = plan
  pages = (target.table_clusters * target.cluster_size).ceil_div(128 * target.width())
  entry_bytes = ((target.retired + source.cluster_count) * target.width()).ceil_div(64) * 8
  16 * (pages + catalog_size.ceil_div(source.cluster_size)) + entry_bytes + catalog_size
}

// Grows the disk's volume by one strategy, even if it's the dearer, and checks the outcome against
// the plain reader. Returns false if that strategy isn't possible.
fn grow_and_check(strategy: Strategy, disk_size: Size) -> Bool {
  was = volume()
  file = io.open_to_write("disk")
  header = image.read_header(file)
  plan = strategy.plan(header.layout, disk_size) else return false
  work = survey(file, header, disk_size) catch Refusal(:no_room_for_journal) {
    expect plan.spare_size() < largest_journal(plan, header.catalog.size)
    return false
  }

  :grow(job) = work else panic("this strategy has a plan")
  option = if strategy is :evacuate { job.preview.evacuate } else { job.preview.renumber }
  :possible(chosen) = option else {
    expect plan.spare_size() < largest_journal(plan, header.catalog.size)
    return false
  }

  earlier_writes = Disk.write_at.calls.size
  moved = carry_out(file, header, :grow(Job { ..job, chosen }))
  now = volume()
  expect now.files == was.files
  expect now.clusters > was.clusters and file.size() == disk_size
  expect (now.width != was.width) == (now.clusters + 2 > 1 << was.width)

  var displaced = 0
  for index, (number, offset) in was.places {
    (new_number, new_offset) = now.places[index]
    expect (new_offset != offset) == (offset < now.table_end)
    if new_offset != offset {
      displaced += 1
    } else if strategy is :evacuate {
      expect new_number == number
    }
  }

  expect chosen.moved == displaced and moved == displaced

  writes = Disk.write_at.calls[earlier_writes..]
  expect writes.sum(call => if call.args.at < 8192 { 0 } else { call.args.data.size })
    == chosen.cost
  expect writes.all(call => call.args.at + call.args.data.size <= plan.target.end())
  true
}

type FolderSizes = List<u8> where it.size <= 3

test "any volume keeps its files through a series of growths" (
  clusters: u8,
  sizes: List<u16>,
  folders: FolderSizes,
  seed: u8?,
  steps: [(Strategy, u8, u8); 3],
) {
  var recipe = Recipe {
    clusters: sizes.size + 1 + clusters,
    file_sizes: sizes.map(size => Int(size)),
    folders: folders.map(size => 1 + Int(size) * 5),
    scatter_seed: seed.map(number => Int(number)),
  }

  recipe.clusters = max(recipe.clusters, recipe.catalog_clusters() + clusters)
  Fs.files["disk"] = recipe.image()

  for (strategy, pages, extra) in steps {
    _ = grow_and_check(strategy, disk().size + Int(pages) * 4096 + Int(extra) * 100)
  }
}

test "growth keeps its rules between puts and removes" (seed: u8, steps: [(Strategy, u8, u8); 3]) {
  Fs.files["disk"] = Recipe {
    clusters: 200,
    file_sizes: List.filled(12, 2000),
    folders: [3],
    scatter_seed: seed,
  }.image()

  for (strategy, choice, pages) in steps {
    was = files_on_disk()
    (removed, added) =
      (was[Int(choice) % was.size].name, model.filled_file("p{choice}", Int(pages) * 50))
    Fs.files[added.name] = added.contents
    _ = remove_name(image.open_to_write("disk"), removed)
    _ = put_source(image.open_to_write("disk"), "./{added.name}", none)
    expect files_on_disk() == model.after_put(model.after_remove(was, removed), [added])
    _ = grow_and_check(strategy, disk().size + Int(pages) * 4096)
  }
}

test "each plan widens a full volume from 8 bits to 12, and then to 16" {
  Fs.files["disk"] =
    Recipe { clusters: 254, file_sizes: List.filled(40, 4000), scatter_seed: 1 }.image()
  for (disk_size, width) in [(1 << 20, 12), (3 << 20, 16)] {
    expect grow_and_check(each(Strategy.all), disk_size) and volume().width == width
  }
}

test "a table of several pages is rebuilt, with or without retired numbers" {
  sizes = List.filled(200, 7000)
  Fs.files["disk"] =
    Recipe { clusters: 2900, retired: each(0, 1100), file_sizes: sizes, scatter_seed: 2 }.image()
  expect grow_and_check(each(Strategy.all), 2500 << 10)
}

test "a few clusters are found among pages of free ones" {
  Fs.files["disk"] =
    Recipe { clusters: 6000, retired: 700, file_sizes: [600, 1], scatter_seed: each(0..8) }.image()
  expect grow_and_check(each(Strategy.all), 4 << 20)
}

test "a 32-bit table can cover the whole of the old volume, and junk after it" {
  Fs.files["disk"] = Recipe { clusters: 30, file_sizes: [5000, 0, 20_000], scatter_seed: 3 }.image()
    + List.filled(1 << 20, u8(0xee))
  expect grow_and_check(each(Strategy.all), 33 << 20) and volume().width == 32
}

test "growth moves clusters that are larger than a sector" {
  sizes = [4096, 100_000, 1]
  Fs.files["disk"] = Recipe { clusters: 40, cluster_size: 4096, file_sizes: sizes }.image()
  expect grow_and_check(each(Strategy.all), 20 << 20)
}

test "a name can end anywhere about a cluster's edge, or be as long as the format allows" {
  // After the first head, these end a cell before an edge, on it, and just past it.
  name_size = each(480, 496, 497, 992, 1008, 1009, 65_535 - "/1nnnnnnnnnnnnnnn".size)
  Fs.files["disk"] = Recipe {
    clusters: 300,
    file_sizes: [700, 700, 700],
    folders: [name_size],
    scatter_seed: 4,
  }.image()

  expect files_on_disk().map(file => file.name.size) == [name_size, 1, name_size + 17, 31]
  expect grow_and_check(each(Strategy.all), 3 << 20)
}

test "a name that looks like records isn't relinked" {
  var bytes = Recipe { clusters: 20, file_sizes: [700], folders: [1600] }.image()
  lookalike: [u8; 16] = [2, 0, 0, 0, 0, 0, 1, 0, 1, 0, 0, 0, 0, 0, 0, 0]
  at = bytes.find_bytes("dddd") else panic("the folder's name is in the catalog")
  for cell in 0..100 {
    bytes[at + cell * 16..at + cell * 16 + 16].copy_from(lookalike)
  }

  Fs.files["disk"] = bytes
  expect grow_and_check(each(Strategy.all), 1 << 20)
}

test "growth is only refused until its journal fits, and that may take the last added cluster" {
  strategy = each(Strategy.all)
  original = Recipe { clusters: 682, file_sizes: [400_000], scatter_seed: 5 }.image()
  Fs.files["disk"] = original
  var disk_size = original.size + 512
  while not grow_and_check(strategy, disk_size) {
    expect disk() == original
    disk_size += 512
  }

  expect disk_size > original.size + 2 * 512
  expect Disk.write_at.calls.any(call => call.args.at + call.args.data.size > disk_size - 512)
}

const grown_size = 700 << 10

// The table will grow over a file, a free cluster and the catalog's first cluster.
fn small_volume() -> List<u8> {
  Recipe { clusters: 6, file_sizes: [700, 0, 300], scatter_seed: 2 }.image()
}

// It records every run of moves, so that even a small volume has some to resume from.
fn grow_small(size: Size? = grown_size) -> Size { grow_disk(size, checkpoint: 512) }

// More than the writes, resizes and syncs of a whole growth.
const max_changes = 38

fn cut_power_during_growth(changes: Int, seed: Int) {
  Disk.garbles_torn_writes = true
  Disk.power_loss_after = changes
  _ = grow_small() catch io.Error(_) { expect changes < max_changes - 1 }
  Disk.restart(seed)
}

// Expects the files to be readable unless a journal is waiting, and another run to finish the job.
fn expect_recovery() {
  files = model.parse(small_volume()).files
  header = header_on_disk()
  if header.growth?.stage is not some(:patching(_)) { expect files_on_disk() == files }

  is_finished = header.growth is none and header.layout.cluster_count > 6
  expect grow_small() == if is_finished { 0 } else { 3 }
  Disk.restart(0)
  expect header_on_disk().growth is none
  now = volume()
  expect now.files == files and now.clusters == 1379
}

test "the power can fail at any write of a growth, and garble it" {
  Fs.files["disk"] = small_volume()
  cut_power_during_growth(each(0..max_changes), each(0..12))
  expect_recovery()
}

test "the power can fail again while growth is resuming" {
  set_time_limit(120s)
  Fs.files["disk"] = small_volume()
  seed = each(1..4)
  cut_power_during_growth(each(0..max_changes), seed)
  cut_power_during_growth(each(0..max_changes), seed)
  expect_recovery()
}

test "a growth can be killed, and the next run lose power before those writes are durable" {
  set_time_limit(120s)
  Fs.files["disk"] = small_volume()
  Disk.snapshot_at = each(0..max_changes)
  _ = grow_small()
  if not Disk.has_snapshot() { return }

  with Fs, Disk, FileInfo, FileControl = Disk.at_snapshot() {
    Disk.kill_process()
    cut_power_during_growth(each(0..8), each(0..6))
    expect_recovery()
  }
}

test "a growth is finished after any one of its writes or syncs fails" {
  Fs.files["disk"] = small_volume()
  Fs.failing_changes = [each(0..max_changes)]
  _ = grow_small() catch io.Error(_) {}
  Fs.failing_changes = []
  expect_recovery()
}

test "an interrupted growth remembers its size, which can change until it's patching" {
  Fs.files["disk"] = small_volume()
  cut_power_during_growth(each(0..max_changes), 0)
  growth = header_on_disk().growth else return
  if growth.stage is :patching(_) {
    expect image.read_settled_header(io.open("disk")) fails :half_patched
    expect grow_small(400 << 10) fails Refusal.unfinished(grown_size)
  }

  size: Size? = if growth.stage is :patching(_) or each(true, false) { none } else { 400 << 10 }
  _ = grow_small(size)
  expect disk().size == (size else grown_size)
  expect files_on_disk() == model.parse(small_volume()).files
}

test "recorded moves aren't made again, unless their copies have been lost" {
  Fs.files["disk"] = small_volume()
  for changes in 0..max_changes {
    cut_power_during_growth(changes, 0)
    if header_on_disk().growth?.moved == 1 { break }
  }

  is_trimmed = each(false, true)
  if is_trimmed {
    io.open_to_write("disk").resize(small_volume().size)
    if each(false, true) { io.open_to_write("disk").resize(grown_size) }
  }

  earlier_writes = Disk.write_at.calls.size
  expect grow_small() == 3

  // The catalog's patch lands in one of these six slots too, but is less than a cluster.
  now = volume()
  copied = Disk.write_at.calls[earlier_writes..].sum(call => {
    if 0 <= call.args.at - now.table_end < 6 * 512 { call.args.data.size / 512 } else { 0 }
  })

  expect copied == if is_trimmed { 3 } else { 2 }
  expect now.files == model.parse(small_volume()).files
}

test "a smaller size that's chosen after an interruption is remembered after another" {
  Fs.files["disk"] = small_volume()
  cut_power_during_growth(12, 0)
  expect header_on_disk().growth?.disk_size == grown_size

  Disk.power_loss_after = each(0..max_changes)
  _ = grow_small(400 << 10) catch io.Error(_) {}
  Disk.restart(each(0..4))
  growth = header_on_disk().growth else return
  _ = grow_small(none)
  expect disk().size == growth.disk_size
  expect files_on_disk() == model.parse(small_volume()).files
}

test "choosing the old size after an interruption gives the image its old size back" {
  Fs.files["disk"] = small_volume()
  cut_power_during_growth(12, 0)
  expect grow_small(small_volume().size) == 0
  expect disk().size == small_volume().size
}

test "any size that's chosen after an interruption is the one that the image keeps" {
  set_time_limit(120s)
  Fs.files["disk"] = small_volume()
  cut_power_during_growth(each(0..max_changes), 0)
  if header_on_disk().growth?.stage is not some(:moving) { return }

  // This run is interrupted too, unless it's done first.
  size = small_volume().size + each(0, 511, 512, 400 << 10, 800 << 10)
  Disk.power_loss_after = each(0..6)
  _ = grow_small(size) catch io.Error(_) {}
  Disk.restart(each(0..3))

  for again in [some(size), size, none] {
    _ = grow_small(again)
    Disk.restart(0)
    expect disk().size == size and header_on_disk().growth is none
  }

  expect files_on_disk() == model.parse(small_volume()).files
}

test "an image that's trimmed to its journal's end gets its free space back" {
  Fs.files["disk"] = small_volume()
  cut_power_during_growth(each(0..max_changes), 0)
  some(:patching(journal)) = header_on_disk().growth?.stage else return
  io.open_to_write("disk").resize(journal.start + journal.size)

  expect grow_small(none) == 3 and disk().size == grown_size
}

test "wherever an image is cut between runs, growth either finishes or is refused beforehand" {
  Fs.files["disk"] = small_volume()
  cut_power_during_growth(each(0..max_changes), 0)
  header = header_on_disk()
  needed = match header.growth?.stage {
    some(:patching(journal)) => journal.start + journal.size
    else => header.layout.end()
  }

  size = min(each(9000, needed - 1, needed, needed + 1, grown_size - 1), disk().size)
  io.open_to_write("disk").resize(size)
  if size < needed {
    expect survey(io.open("disk"), header, grown_size) fails Damage.cut_short
    return
  }

  _ = grow_small()
  Disk.restart(0)
  expect disk().size == grown_size
  expect files_on_disk() == model.parse(small_volume()).files
}
