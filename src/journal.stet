// A list of patches to the volume, which is saved before any of them is made: in its spare clusters
// for a growth, or beside a header for an update. Replaying it reads nothing that it changes, so a
// replay that's interrupted can just start again.

import crc
import io
import ./damage { Damage }
import ./entries { byte_at, quad_at }
import ./header { Journal }
import ./image { buffer_size, gap_size, gaps, reads_agree }
import ./layout { table_start }

pub const head_size = 16

// Whether the journal in `bytes` has this patch at `start`, as FORMAT.md lays it out.
spec fn has_patch(bytes: [u8], start: Int, at: Int, patch: [u8]) -> Bool {
  stored = quad_at(bytes, start + 12)
  quad_at(bytes, start) + quad_at(bytes, start + 4) * (1 << 32) == at
    and quad_at(bytes, start + 8) == patch.size
    and stored <= patch.size
    and every index, byte in patch {
      byte == if index < stored { byte_at(bytes, start + 16 + index) } else { 0 }
    }
}

// Where the patch begins that comes `count` after the one at `start`.
spec fn skip_patches(bytes: [u8], start: Int, count: Int) -> Int {
  decreases count

  if count <= 0 { return start }
  last = skip_patches(bytes, start, count - 1)
  last + 16 + quad_at(bytes, last + 12)
}

// Returns how much of a journal a patch of these bytes takes.
pub fn space_for(patch: [u8]) -> Size { head_size + without_trailing_zeros(patch).size }

// Most of a much larger table is zeros, which would be a waste to write twice.
fn without_trailing_zeros(bytes: [u8]) -> [u8] {
  claim result.is_prefix_of(bytes) and every at in result.size..bytes.size { bytes[at] == 0 }

  var size = bytes.size
  while size >= 8 and bytes.load_le64(size - 8) == 0 { size -= 8 }
  bytes[..size]
}

pub type Writer { written: Journal, pending: List<u8> = [] }

pub fn Writer.new(start: Size) -> Writer {
  Writer { written: Journal { start, size: 0, checksum: 0 } }
}

pub fn Writer.add(edit self, file: io.File, at: Size, patch: [u8]) {
  require patch.size <= buffer_size

  // However large the journal is, less than a buffer of it is kept between calls.
  claim if succeeds { @pending.size < buffer_size }

  append_patch(edit @pending, at, patch)
  if @pending.size >= buffer_size { @flush(file) }
}

fn append_patch(edit bytes: List<u8>, at: Size, patch: [u8]) {
  spec start = old bytes.size
  claim (old bytes).is_prefix_of(bytes) and has_patch(bytes, start, at, patch)
  claim bytes.size == skip_patches(bytes, start, 1)

  // This is what the preview allows for it.
  claim bytes.size == start + space_for(patch)

  stored = without_trailing_zeros(patch)
  bytes.put_le64(u64(at))
  bytes.put_le32(u32(patch.size))
  bytes.put_le32(u32(stored.size))
  bytes.extend(stored)
}

// The caller has to sync the file.
pub fn Writer.finish(edit self, file: io.File) -> Journal {
  @flush(file)
  @written
}

fn Writer.flush(edit self, file: io.File) {
  file.write_at(@written.start + @written.size, @pending)
  @written.size += @pending.size
  @written.checksum = crc.crc32(@written.checksum, @pending)
  @pending.clear()
}

// Makes every patch, or none if the checksum is wrong. The caller has to sync the file.
pub fn replay(file: io.File, journal: Journal) {
  // Whatever the journal holds, it can't overwrite a header or itself.
  claim before io.File.write_at(_, at, bytes) {
    table_start <= at and (at + bytes.size <= journal.start or journal.start + journal.size <= at)
  }

  // It makes the journal's patches, in order, and all of them.
  claim before io.File.write_at(_, at, bytes) {
    every disk: List<u8> {
      if reads_agree(disk) {
        has_patch(disk, skip_patches(disk, journal.start, io.File.write_at.calls.size), at, bytes)
      }
    }
  }

  claim every disk: List<u8> {
    if succeeds and reads_agree(disk) {
      skip_patches(disk, journal.start, io.File.write_at.calls.size) >= journal.start + journal.size
    }
  }

  var buffer = image.new_buffer()
  if checksum_of(file, journal, edit buffer) != journal.checksum { fail Damage.bad_journal }

  // A growth's patches lie before its journal. An update's lie after, and within the image.
  is_in_gap = gaps.has(journal.start) and journal.size <= gap_size
  end = if is_in_gap { file.size() } else { journal.start }

  var head = [u8(0); head_size], next = journal.start
  while next < journal.start + journal.size {
    invariant every disk: List<u8> {
      if reads_agree(disk) {
        next == skip_patches(disk, journal.start, io.File.write_at.calls.size)
      }
    }

    image.read_into(file, next, edit head)
    at = Size.of(head.load_le64(0)) else fail Damage.bad_journal
    (size, stored) = (Int(head.load_le32(8)), Int(head.load_le32(12)))
    if not (stored <= size <= buffer.size and table_start <= at <= end - size) {
      fail Damage.bad_journal
    }

    if next + head_size + stored > journal.start + journal.size { fail Damage.bad_journal }
    image.read_into(file, next + head_size, edit buffer[..stored])
    buffer[stored..size].fill(0)
    file.write_at(at, buffer[..size])
    next += head_size + stored
  }
}

fn checksum_of(file: io.File, journal: Journal, edit buffer: [u8]) -> u32 {
  var checksum = u32(0)
  for done in 0..journal.size by buffer_size {
    edit piece = buffer[..min(buffer_size, journal.size - done)]
    image.read_into(file, journal.start + done, edit piece)
    checksum = crc.crc32(checksum, piece)
  }

  checksum
}
