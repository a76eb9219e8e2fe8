import file_details
import system { FakeDisk }

with Fs, Disk, FileInfo, FileControl = FakeDisk.new()

test "a listing only waits for the clock to tick if a folder has just changed" {
  Fs.files["site/news/jan.html"] = []
  (long_ago, is_recent) = (FileTime.from_seconds(0), each(false, true))
  file_details.set_times("site", long_ago, long_ago)
  if not is_recent { file_details.set_times("site/news", long_ago, long_ago) }

  start = Clock.now()
  expect list("site").map(entry => entry.name) == ["news", "news/jan.html"]
  expect (Clock.now() - start >= tick) == is_recent
}

test "a folder that never holds still isn't listed" {
  Fs.files["site/0"] = []
  _ = tasks.all(
    () => { expect list("site") fails io.Error { reason: :changed, .. } },
    () => for step in 0..100 { io.rename("site/{step}", "site/{step + 1}") },
  )
}
