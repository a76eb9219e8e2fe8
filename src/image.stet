// The simulated disk, which is a file, and the two copies of the header that it begins with.

import io
import ./damage { Damage }
import ./header { Header, Sector, repair_bit_of, sector_size }

const primary_at = 0
const backup_at = 4096

// Where the space after each copy of the header begins. An update keeps its journals there.
pub const gaps: [Size; 2] = [primary_at + sector_size, backup_at + sector_size]
pub const gap_size = backup_at - sector_size

// The most that's read or written at once. It's a whole number of clusters of any size.
pub const buffer_size = 256 * 1024

pub fn new_buffer() -> List<u8> { List.filled(buffer_size, u8(0)) }

// Readers share an image with each other, and wait for a writer.
pub fn open_to_read(path: Path) -> io.File {
  file = io.open(path)
  file.lock(shared: true)
  file
}

pub fn open_to_write(path: Path) -> io.File {
  file = io.open_to_write(path, create: false)
  file.lock()
  file
}

spec fn is_header_at(at: Int) -> Bool { at == primary_at or at == backup_at }

// Whether every read so far has agreed with `disk`, leaving out the headers and the reads that the
// image's end cut short. Claims about what an image holds take this as their condition.
pub spec fn reads_agree(disk: [u8]) -> Bool {
  (every io.File.read_at(_, at, bytes) returned count {
    if not is_header_at(at) and count == bytes.size { appears_at(disk, bytes, at) }
  })
    and (every io.File.read_exact(_, at, _) returned found {
      if found is some(bytes) { appears_at(disk, bytes, at) }
    })
}

pub fn read_into(file: io.File, at: Int, edit buffer: [u8]) {
  claim every disk: List<u8> {
    if succeeds and not is_header_at(at) and reads_agree(disk) { appears_at(disk, buffer, at) }
  }

  if file.read_at(at, edit buffer) < buffer.size { fail Damage.cut_short }
}

// Has the host set space aside for these bytes, in case they lie in a hole. A write to a hole can
// fail for want of space, and if its sync fails, it stays lost even if it's written again.
pub fn reserve(file: io.File, at: Size, size: Size) {
  match Disk.reserve(file.handle, at, size) {
    :done | :failed(:unsupported) => {}
    :failed(reason) => fail file.error(reason)
  }
}

pub fn read_header(file: io.File) -> Header {
  if header_at(file, primary_at) is some(primary) { return primary }
  header_at(file, backup_at) else fail Damage.no_header
}

// Fails if the table and the catalog can't be read until a journal is replayed.
pub fn read_settled_header(file: io.File) -> Header {
  header = read_header(file)
  if header.growth?.stage is some(:patching(_)) { fail Damage.half_patched }
  if header.update is not none { fail Damage.half_updated }
  header
}

// Makes all earlier writes durable, even a killed run's, and then replaces the header. A copy is
// only written while the other is surely whole on the disk, so wherever a write is torn, readers
// get the old header or the new.
pub fn write_header(file: io.File, header: Header) {
  // It writes this header and nothing else, and to both places.
  claim before io.File.write_at(_, at, bytes) {
    (at == primary_at or at == backup_at)
      and (bytes == header.encode(false) or bytes == header.encode(true))
  }

  claim if succeeds {
    io.File.write_at(at: primary_at) returned _ and io.File.write_at(at: backup_at) returned _
  }

  file.sync()

  // A torn primary is repaired first. If that sync fails, it reads back as whole though it isn't.
  // So a repair flips its bit, and it stays first until the backup has the same one.
  (primary_bit, backup_bit) = (repair_bit_at(file, primary_at), repair_bit_at(file, backup_at))
  (order, bit) = if backup_bit is some(unflipped) and primary_bit != unflipped {
    ([primary_at, backup_at], not unflipped)
  } else {
    ([backup_at, primary_at], primary_bit == true)
  }

  for at in order {
    file.write_at(at, header.encode(bit))
    file.sync()
  }
}

fn header_at(file: io.File, at: Int) -> Header? { Header.decode(try sector_at(file, at)) }
fn repair_bit_at(file: io.File, at: Int) -> Bool? { repair_bit_of(try sector_at(file, at)) }

fn sector_at(file: io.File, at: Int) -> Sector? {
  var sector = [u8(0); sector_size]
  if file.read_at(at, edit sector) < sector_size { none } else { sector }
}
