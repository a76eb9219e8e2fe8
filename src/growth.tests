import system { FakeDisk }
import ./model { Recipe }
import ./plan { Strategy }
import ./survey { Refusal, survey }

with Fs, Disk, FileInfo, FileControl = FakeDisk.new()

fn disk() -> List<u8> { io.read("disk") }

// Grows the disk's volume by one strategy, even if it's the dearer, and checks the outcome against
// the plain reader. Returns false if that strategy isn't possible.
fn grow_and_check(strategy: Strategy, disk_size: Size) -> Bool {
  was = model.parse(disk())
  file = io.open_to_write("disk")
  header = image.read_header(file)
  work = survey(file, header, disk_size) catch Refusal(:no_room_for_journal) { return false }
  :grow(job) = work else return false
  option = if strategy is :evacuate { job.preview.evacuate } else { job.preview.renumber }
  :possible(chosen) = option else return false

  earlier_writes = Disk.write_at.calls.size
  moved = carry_out(file, header, :grow(Job { ..job, chosen }))
  now = model.parse(disk())
  expect now.files == was.files
  expect now.clusters > was.clusters and file.size() == disk_size
  expect (now.width != was.width) == (now.clusters + 2 > 1 << was.width)

  var displaced = 0
  for index, (number, offset) in was.places {
    (new_number, new_offset) = now.places[index]
    expect (new_offset != offset) == (offset < now.table_end)
    if new_offset != offset {
      displaced += 1
    } else if strategy is :evacuate {
      expect new_number == number
    }
  }

  expect chosen.moved == displaced and moved == displaced

  writes = Disk.write_at.calls[earlier_writes..]
  expect writes.sum(call => if call.args.at < 8192 { 0 } else { call.args.data.size })
    == chosen.cost
  true
}

test "any volume keeps its files through a series of growths" (
  clusters: u8,
  sizes: List<u16>,
  seed: u8?,
  steps: [(Strategy, u8, u8); 3],
) {
  Fs.files["disk"] = Recipe {
    clusters: sizes.size + 1 + clusters,
    file_sizes: sizes.map(size => Int(size)),
    scatter_seed: seed.map(number => Int(number)),
  }.image()

  for (strategy, pages, extra) in steps {
    _ = grow_and_check(strategy, disk().size + Int(pages) * 4096 + Int(extra) * 100)
  }
}

test "each plan widens a full volume from 8 bits to 12, and then to 16" {
  Fs.files["disk"] =
    Recipe { clusters: 254, file_sizes: List.filled(40, 4000), scatter_seed: 1 }.image()
  for (disk_size, width) in [(1 << 20, 12), (3 << 20, 16)] {
    expect grow_and_check(each(Strategy.all), disk_size) and model.parse(disk()).width == width
  }
}

test "a table of several pages is rebuilt, with or without retired numbers" {
  sizes = List.filled(200, 7000)
  Fs.files["disk"] =
    Recipe { clusters: 2900, retired: each(0, 1100), file_sizes: sizes, scatter_seed: 2 }.image()
  expect grow_and_check(each(Strategy.all), 2500 << 10)
}

test "a 32-bit table can cover the whole of the old volume, and junk after it" {
  Fs.files["disk"] = Recipe { clusters: 30, file_sizes: [5000, 0, 20_000], scatter_seed: 3 }.image()
    + List.filled(1 << 20, u8(0xee))
  expect grow_and_check(each(Strategy.all), 33 << 20) and model.parse(disk()).width == 32
}

test "large clusters move too" {
  sizes = [4096, 100_000, 1]
  Fs.files["disk"] = Recipe { clusters: 40, cluster_size: 4096, file_sizes: sizes }.image()
  expect grow_and_check(each(Strategy.all), 20 << 20)
}
