import system { FakeDisk }
import ./image
import ./model { LinkIndex, LinkTarget, Recipe }

with Fs, Disk, FileInfo, FileControl = FakeDisk.new()

// The files have clusters 2 to 3 and 4 to 5, and the catalog has 6.
fn sample() -> List<u8> { Recipe { clusters: 20, file_sizes: [1000, 1000] }.image() }

fn entry_at(number: Int) -> Int { 8192 + number - 2 }
const catalog_at = 8192 + 5 * 512

fn verify_image(bytes: [u8]) -> Int {
  Fs.files["disk"] = bytes
  file = io.open("disk")
  verify(file, image.read_header(file))
}

fn verify_with(at: Int, byte: u8) -> Int {
  var bytes = sample()
  bytes[at] = byte
  verify_image(bytes)
}

test "a sound volume passes, even with one copy of its header damaged" {
  expect verify_image(sample()) == 5
  expect verify_with(each(20, 4096 + 20), 0) == 5
}

test "each kind of damage is named" {
  expect verify_image(sample()[..18_000]) fails Damage.cut_short
  expect verify_with(entry_at(10), 22) fails Damage.stray_link
  expect verify_with(entry_at(3), 0) fails Damage.broken_chain
  expect verify_with(entry_at(2), 6) fails Damage.shared_clusters
  expect verify_with(entry_at(10), 1) fails Damage.lost_clusters
  expect verify_with(catalog_at + 4, 2) fails Damage.bad_record
  expect verify_with(catalog_at + 6, each(0, 200)) fails Damage.bad_record
  expect verify_with(catalog_at + 15, 0xff) fails Damage.bad_record
}

test "two files that claim more clusters than are in use share some" {
  var bytes = sample()
  bytes[entry_at(4)] = 3
  bytes[entry_at(5)] = 0
  expect verify_image(bytes) fails Damage.shared_clusters
}

test "no damaged byte of the table or the catalog causes a panic" (offset: u8, byte: u8) {
  used = verify_with(each(entry_at(2), catalog_at) + offset % 64, byte) catch Damage(_) { return }
  expect used == 5
}

test "a link that strays into another file is found, though as many clusters are lost as shared" {
  expect verify_with(entry_at(2), 5) fails Damage.shared_clusters
  expect verify_with(catalog_at, 4) fails Damage.shared_clusters
}

fn expect_only_sound_volume_passes(strays: [(LinkIndex, LinkTarget)]) {
  bytes = model.with_stray_links(strays)
  used = verify_image(bytes) catch Damage(_) {
    expect bytes != model.with_stray_links([])
    return
  }

  expect used == model.parse(bytes).places.size
}

test "wherever one link strays, a volume that passes is sound to the plain reader" {
  expect_only_sound_volume_passes([(each(0..18), each(0..16))])
}

test "when several links stray, a volume that passes is sound to the plain reader" (
  strays: [(LinkIndex, LinkTarget); 3],
) {
  expect_only_sound_volume_passes(strays[..each(2, 3)])
}
