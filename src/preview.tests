import system { FakeDisk }
import ./image
import ./model { Recipe }

with Fs, Disk, FileInfo, FileControl = FakeDisk.new()

// `room` is the disk's size in clusters, after the headers.
fn preview_of(recipe: Recipe, room: Size) -> Preview {
  Fs.files["disk"] = recipe.image()
  file = io.open("disk")
  Preview.of_volume(file, image.read_header(file), 8192 + room * 512)
}

test "growth is free while the table has entries to spare" {
  preview = preview_of(Recipe { clusters: 100, file_sizes: [5000] }, 200)
  expect preview.choice() is some(Estimate { strategy: :evacuate, moved: 0, cost: 0, .. })
}

test "evacuating costs what was worked out by hand" {
  // The file moves, and the table's three clusters are rewritten, as are the catalog's 32 bytes.
  // The last entry in use is the 201st, which ends in the table's 38th group of eight bytes.
  expect preview_of(Recipe { clusters: 199, file_sizes: [1024] }, 1000).evacuate
      is :possible(estimate)
    and estimate.moved == 2
    and estimate.cost == 1024 + 1536 + 32 + (16 + 38 * 8) + (16 + 24)
}

test "evacuating wins when it leaves most of the table alone" {
  preview = preview_of(Recipe { clusters: 3000, file_sizes: List.filled(30, 50_000) }, 3500)
  expect preview.renumber is :possible(_) and preview.choice()?.strategy == :evacuate
}

test "renumbering wins when its smaller table displaces less" {
  preview = preview_of(Recipe { clusters: 200, file_sizes: [50_000] }, 1026)
  expect preview.evacuate is :possible(Estimate { moved: 3, .. })
  expect preview.choice() is some(Estimate { strategy: :renumber, moved: 2, .. })
}

test "the journal has to fit in the clusters that are added" {
  preview = preview_of(Recipe { clusters: 682, file_sizes: [400_000] }, 686)
  expect preview == Preview { evacuate: :no_room_for_journal, renumber: :no_room_for_journal }
  expect not preview.is_disk_filled()
}

test "a volume can fill its disk already" {
  expect preview_of(Recipe { clusters: 100, file_sizes: [] }, 101).is_disk_filled()
}
