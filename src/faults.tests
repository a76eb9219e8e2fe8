// Helpers for the tests that interrupt a command at one of its writes.
import io
import system { FakeDisk }

with Fs, Disk, FileInfo, FileControl = FakeDisk.new()

pub type Fault = power_cut(seed: Int) | failed_write

pub fn each_fault() -> Fault {
  each(Fault.power_cut(0), :power_cut(1), :power_cut(2), :failed_write)
}

// A host that has this image in the file `disk`, and garbles the writes that a power cut tears.
pub fn disk_with(bytes: [u8]) -> FakeDisk {
  var disk = FakeDisk.new()
  disk.files["disk"] = bytes
  disk.garbles_torn_writes = true
  disk
}

// The fault strikes once the work has made this many writes, resizes and syncs, if it makes more.
pub fn with_fault<E>(fault: Fault, changes: Int, work: fn() fails E | io.Error) {
  match fault {
    :power_cut(_) => Disk.power_loss_after = changes
    :failed_write => Fs.failing_changes = [changes]
  }

  work() catch io.Error(_) {}
  Fs.failing_changes = []
  if fault is :power_cut(seed) { Disk.restart(seed * (changes + 1)) }
}
