import system { FakeDisk }

with Fs, Disk, FileInfo, FileControl = FakeDisk.new()

const start = 100_000

fn blank() -> List<u8> { List.filled(start, u8(0xee)) }

fn open_blank() -> io.File {
  Fs.files["disk"] = blank()
  io.open_to_write("disk")
}

test "replaying once or twice makes every patch" (patches: List<(u8, List<u8>, u8)>) {
  file = open_blank()
  var expected = blank(), writer = Writer(start)
  for (offset, bytes, zeros) in patches {
    (at, patch) = (table_start + Int(offset), bytes + List.filled(zeros, u8(0)))
    writer.add(file, at, patch)
    expected[at..at + patch.size].copy_from(patch)
  }

  journal = writer.finish(file)
  expect file.read_exact(0, start) == blank()
  for _ in 0..2 {
    replay(file, journal)
    expect file.read_exact(0, start) == expected
  }
}

test "a journal can be larger than a buffer" {
  file = open_blank()
  var writer = Writer(start)
  for round in 1..=10 {
    writer.add(file, table_start + round, List.filled(65_536, u8(round)))
  }

  journal = writer.finish(file)
  replay(file, journal)

  expect journal.size == 10 * space_for(List.filled(65_536, u8(1)))
  expect file.read_exact(table_start, 12) == [0xee, 1, 2, 3, 4, 5, 6, 7, 8, 9, 10, 10]
}

test "a damaged journal changes nothing" {
  file = open_blank()
  var writer = Writer(start)
  for _ in 0..2 { writer.add(file, table_start, "patch") }
  journal = writer.finish(file)
  file.write_at(start + each(0..journal.size), "?")

  expect replay(file, journal) fails Damage.bad_journal
  expect file.read_exact(0, start) == blank()
}

test "a patch to the header or the journal is refused" {
  file = open_blank()
  var writer = Writer(start)
  writer.add(file, each(table_start - 1, start - 4), "patch")
  expect replay(file, writer.finish(file)) fails Damage.bad_journal
}

test "a journal beside a header can patch neither a header nor past the image's end" {
  file = open_blank()
  var writer = Writer(each(gaps))
  writer.add(file, each(0, 4096, table_start - 1, start - 4), "patch")
  expect replay(file, writer.finish(file)) fails Damage.bad_journal
}
