// Interrupts updates at each of their writes.
import system { FakeDisk }
import ./faults { Fault, disk_with, each_fault, with_fault }
import ./mirror { mirror_source }
import ./model { File, Recipe, filled_file }
import ./on_disk { files_on_disk, finish_update, grow_disk, header_on_disk }
import ./put { put_source }
import ./remove { remove_name }

with Fs, Disk, FileInfo, FileControl = FakeDisk.new()

type Command = remove(Text) | put(List<File>) | mirror(List<File>, top: Text?)

fn Command.run(self) {
  file = image.open_to_write("disk")
  _ = match self {
    :remove(name) => remove_name(file, name)
    :put(files) => {
      for source in files { Fs.files["new/{source.name}"] = source.contents }
      put_source(file, "new", none)
    }
    :mirror(files, top) => {
      for source in files { Fs.files["new/{source.name}"] = source.contents }
      var from: Path = "new"
      if top is some(folder) { from = from.inside(folder) else panic("it's a plain path") }
      mirror_source(file, from, top)
    }
  }
}

// A command that wasn't interrupted, for the others to match.
data Trial {
  original: List<u8>,
  command: Command,
  was: List<File>,
  expected: List<File>,
  changes: Int,  // how many writes and syncs it took
}

fn Trial.new(recipe: Recipe, command: Command) -> Trial {
  original = recipe.image()
  was = model.parse(original).files
  expected = match command {
    :remove(name) => model.after_remove(was, name)
    :put(files) => model.after_put(was, files)
    :mirror(files, top) => model.after_mirror(was, files, top)
  }

  with Fs, Disk, FileInfo, FileControl = disk_with(original) {
    command.run()
    Disk.restart(0)
    expect files_on_disk() == expected and expected != was
    Trial { original, command, was, expected, changes: Disk.changes_tried }
  }
}

// Readers see all of the update or none, unless they refuse. If they do, it can be finished.
fn Trial.expect_recovery(self) {
  if header_on_disk().update is none {
    expect [@was, @expected].has(files_on_disk())
    if files_on_disk() == @was { @command.run() }
  } else {
    finish_update()
  }

  // A last header that wasn't durable may be lost, and have to be written again.
  Disk.restart(0)
  finish_update()
  expect files_on_disk() == @expected and io.read("disk").size == @original.size
}

// The catalog has two clusters. A remove has none free, and the others have just enough.
fn small_trial() -> Trial {
  recipe = Recipe { clusters: 6, file_sizes: [700, 0, 300, 9], folders: [140], scatter_seed: 2 }
  files = [filled_file("0", 600), filled_file("a/b", 1)]
  (command, clusters) = each(
    (Command.remove("0"), 6),
    (Command.remove("d".repeat(140)), 6),
    (Command.put(files), 11),
    (Command.mirror(files, none), 9),
  )

  Trial(Recipe { ..recipe, clusters }, command)
}

// Steps stop partway through chains and records, since those span more sectors than a step holds.
fn large_trial() -> Trial {
  files = [filled_file("0", 700), filled_file("a", 1_500_000), filled_file("b", 9)]
  command = each(Command.remove("0"), :remove("d".repeat(1500)), :put(files))
  Trial(
    Recipe { clusters: 3500, file_sizes: List.filled(9, 5000), folders: [1500], scatter_seed: 3 },
    command,
  )
}

fn Trial.strike_each_write(self, fault: Fault) {
  for changes in 0..@changes {
    with Fs, Disk, FileInfo, FileControl = disk_with(@original) {
      with_fault(fault, changes, () => @command.run())
      @expect_recovery()
    }
  }
}

test "the power can fail at any write of a long update, and so can the write" {
  set_time_limit(120s)
  large_trial().strike_each_write(each(Fault.power_cut(1), :failed_write))
}

// The appended records share a sector with the old ones, fill another, and need a new cluster. No
// other cluster is free.
test "a mirror of a folder survives a fault at any write, with only just enough room" {
  set_time_limit(120s)
  recipe = Recipe {
    clusters: 14,
    cluster_size: 1024,
    file_sizes: [9, 700, 9, 2000, 9, 3000, 9, 0],
    folders: [3],
    scatter_seed: 5,
  }

  was = model.parse(recipe.image())
  pages = was.files.filter(file => file.name.starts_with("ddd/"))
  files = [pages[0], filled_file(pages[1].name, 600), filled_file("ddd/{"n".repeat(250)}/a", 1)]
  expect was.free() == was.clusters_to_mirror(files) < was.clusters_to_put(files)
  Trial(recipe, :mirror(files, "ddd")).strike_each_write(each_fault())
}

// The deepest folder's record is appended after the catalog's last cluster.
test "a mirror that removes nothing survives a fault at any write, even into a new folder" {
  set_time_limit(120s)
  recipe = Recipe { clusters: 7, file_sizes: [700, 9], scatter_seed: 5 }
  (was, long) = (model.parse(recipe.image()), "n".repeat(250))
  top: Text? = if each(false, true) { "{long}/a/b" } else { none }
  files: List<File> = match top {
    some(folder) => [filled_file("{folder}/c", 1)]
    none => [was.files[0], filled_file(was.files[1].name, 600), filled_file("a", 1)]
  }

  expect was.free() == was.clusters_to_mirror(files) < was.clusters_to_put(files)
  Trial(recipe, :mirror(files, top)).strike_each_write(each_fault())
}

test "a mirror survives a fault at any write as its catalog takes several steps to close up" {
  set_time_limit(120s)
  recipe = Recipe { clusters: 190, file_sizes: List.filled(150, 9), scatter_seed: 3 }
  var files = [filled_file("a", 1100)].map(file => file)
  for index, file in model.parse(recipe.image()).files {
    if index % 4 > 0 {
      files.push(if index % 4 == 1 { file } else { filled_file(file.name, 0) })
    }
  }

  Trial(recipe, :mirror(files, none)).strike_each_write(each(Fault.power_cut(1), :failed_write))
}

test "a second fault can strike at any write of an update's recovery" {
  set_time_limit(120s)
  (trial, first, second) = (small_trial(), each_fault(), each(Fault.power_cut(1), :failed_write))
  for changes in 0..trial.changes {
    for more in 0..trial.changes - changes + 8 {
      with Fs, Disk, FileInfo, FileControl = disk_with(trial.original) {
        with_fault(first, changes, () => trial.command.run())
        with_fault(second, more, () => finish_update())
        trial.expect_recovery()
      }
    }
  }
}

test "an update can be killed, and the next run lose power before those writes are durable" {
  set_time_limit(120s)
  (trial, seed) = (small_trial(), each(0..3))
  for changes in 0..trial.changes {
    with Fs, Disk, FileInfo, FileControl = disk_with(trial.original) {
      Disk.snapshot_at = changes
      trial.command.run()
      for more in 0..10 {
        with Fs, Disk, FileInfo, FileControl = Disk.at_snapshot() {
          Disk.kill_process()
          with_fault(:power_cut(seed), more, () => finish_update())
          trial.expect_recovery()
        }
      }
    }
  }
}

test "an update isn't finished from a damaged journal, or in an image that's cut short" {
  trial = small_trial()
  Fs.files["disk"] = trial.original
  with_fault(:power_cut(0), trial.changes - 5, () => trial.command.run())
  pending = header_on_disk().update else panic("the last step is still named")
  io.open_to_write("disk").write_at(pending.journal.start + 20, "?")
  was = io.read("disk")
  expect finish_update() fails Damage.bad_step
  expect io.read("disk") == was

  io.open_to_write("disk").resize(was.size - 1)
  expect finish_update() fails Damage.cut_short
  expect io.read("disk") == was[..was.size - 1]
}

test "an update is refused while a growth is unfinished, whatever its stage" {
  trial = small_trial()
  Fs.files["disk"] = trial.original
  with_fault(:power_cut(0), each(0..40), () => grow_disk(700 << 10))
  if header_on_disk().growth is none { return }
  was = io.read("disk")
  expect trial.command.run() fails Damage.half_patched
  expect io.read("disk") == was
}

test "a put doesn't overwrite what an earlier command's header may still name on the disk" {
  set_time_limit(120s)
  original = Recipe { clusters: 6, file_sizes: [700, 300], scatter_seed: 2 }.image()
  (was, files) = (model.parse(original).files, [filled_file("a", 3000)])
  size = 700 << 10
  Fs.files["disk"] = original
  grow_disk(size)
  last_sync = Disk.changes_tried - 1

  // The growth seems to have finished, but a restart would go back to its journal.
  seed = each(0..4)
  for changes in 0..20 {
    with Fs, Disk, FileInfo, FileControl = disk_with(original) {
      with_fault(:failed_write, last_sync, () => grow_disk(size))
      expect header_on_disk().growth is none
      with_fault(:power_cut(seed), changes, () => Command.put(files).run())
      grow_disk(size)
      expect [was, model.after_put(was, files)].has(files_on_disk())
    }
  }
}
