// Interrupts growth at each of its writes, on volumes that between them take every path through it.
// growth.tests tries many more combinations of faults, on one small volume.
import crc
import io
import system { FakeDisk }
import ./faults { Fault, disk_with, each_fault, with_fault }
import ./image { buffer_size }
import ./model { Recipe }
import ./on_disk { files_on_disk, grow_disk, header_on_disk }
import ./survey { survey }

with Fs, Disk, FileInfo, FileControl = FakeDisk.new()

type Stage = untouched | moving | partly_moved | patching | finished

// A growth that wasn't interrupted, for the others to match.
data Trial {
  original: List<u8>,
  disk_size: Size,
  checkpoint: Size,
  job: survey.Job,
  was: model.Volume,
  grown: List<u8>,
  journal_size: Int,
  changes: Int,  // how many writes, resizes and syncs it took
}

fn Trial.new(recipe: Recipe, disk_size: Size, checkpoint: Size) -> Trial {
  original = recipe.image()
  with Fs, Disk, FileInfo, FileControl = disk_with(original) {
    file = io.open("disk")
    :grow(job) = survey(file, image.read_header(file), disk_size) else panic("there's room to grow")
    expect grow_disk(disk_size, checkpoint) == job.chosen.moved

    (was, grown) = (model.parse(original), io.read("disk"))
    now = model.parse(grown)
    expect now.files == was.files
    expect job.chosen.moved == was.places.count(((_, offset)) => offset < now.table_end)

    journal_size = Disk.write_at.calls.sum(call => {
      if call.args.at >= job.chosen.plan.spare_start() { call.args.data.size } else { 0 }
    })

    Trial {
      original,
      disk_size,
      checkpoint,
      job,
      was,
      grown,
      journal_size,
      changes: Disk.changes_tried,
    }
  }
}

// Wherever the fault strikes, the files can be read unless a journal is waiting. Another run then
// leaves the same image as if there had been no fault.
fn Trial.interrupt_each_write(self, fault: Fault) {
  var stages = Set<Stage>()
  for changes in 0..@changes {
    with Fs, Disk, FileInfo, FileControl = disk_with(@original) {
      with_fault(fault, changes, () => {
        expect grow_disk(@disk_size, @checkpoint) fails io.Error { .. }
      })

      header = header_on_disk()
      stage: Stage = match header.growth {
        none => if header.layout == @job.chosen.plan.source { :untouched } else { :finished }
        some(growth) if growth.stage is :patching(_) => :patching
        some(growth) => if growth.moved == 0 { :moving } else { :partly_moved }
      }

      stages.add(stage)
      if stage is not :patching { expect files_on_disk() == @was.files }
      expect grow_disk(@disk_size, @checkpoint)
        == if stage is :finished { 0 } else { @job.chosen.moved }
      Disk.restart(0)
      expect is_same_volume(io.read("disk"), @grown)
    }
  }

  expect stages.has(:untouched) and stages.has(:moving) and stages.has(:patching)
  expect stages.has(:partly_moved) == (@job.chosen.moved > 0)
}

// Only the headers' repair bits may differ, and so their checksums.
fn is_same_volume(a: [u8], b: [u8]) -> Bool {
  a[8192..] == b[8192..] and [0, 4096].all(at => {
    a[at..at + 76] == b[at..at + 76] and crc.crc32(0, a[at..at + 508]) == a.load_le32(at + 508)
  })
}

// A long folder name makes a large catalog, which is dearer to renumber.
fn several_pages(retired: Int, folder_name_size: Int) -> Recipe {
  Recipe {
    clusters: 1100,
    retired,
    file_sizes: List.filled(20, 25_000),
    folders: [folder_name_size],
    scatter_seed: 7,
  }
}

test "evacuating resumes, with retired numbers and a table of several pages" {
  trial = Trial(several_pages(retired: 1000, folder_name_size: 600), 1500 << 10, checkpoint: 512)
  expect trial.job.chosen.strategy is :evacuate and trial.job.chosen.moved > 1
  trial.interrupt_each_write(each_fault())
}

test "renumbering resumes, as it reclaims retired numbers in a table of several pages" {
  trial = Trial(several_pages(retired: 2900, folder_name_size: 40), 2400 << 10, checkpoint: 512)
  expect trial.job.chosen.strategy is :renumber and trial.job.chosen.moved > 1
  trial.interrupt_each_write(each_fault())
}

test "growth resumes when its journal is larger than a buffer" {
  // Each record fills a cluster. The retired numbers rule out evacuating, so all of them change.
  recipe = Recipe {
    clusters: 20,
    cluster_size: 65_536,
    retired: 234,
    file_sizes: List.filled(12, 100),
    folders: [65_000],
    scatter_seed: 6,
  }

  trial = Trial(recipe, 2 << 20, checkpoint: 512)
  expect trial.journal_size > buffer_size
  trial.interrupt_each_write(each_fault())
}

test "growth resumes when a run of moves is longer than a buffer" {
  set_time_limit(120s)
  trial = Trial(Recipe { clusters: 540, file_sizes: [270_000] }, 36 << 20, checkpoint: buffer_size)
  expect trial.job.chosen.moved * 512 > buffer_size
  trial.interrupt_each_write(:power_cut(1))
}
