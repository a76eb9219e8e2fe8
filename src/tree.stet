// Lists a folder on the host, which others may be changing. A walk reads one folder at a time, so
// by itself it misses what's moved from one that it hasn't reached to one that it has passed.

import io
import system { FileTime }
import tasks

// A folder that never holds still can't be listed.
const max_tries = 3

// Linux's clock for files ticks at least twice in this time.
const tick = 20ms

// What a move changes. Names alone would miss a file that dodges two walks, and the folders' times
// alone a move on a disk that keeps them poorly.
data Outline { names: List<Text>, folders: List<io.Stat?> }

// Returns all that's below the folder, sorted by name, as it stood at one moment.
pub fn list(folder: Path) -> List<io.WalkEntry> {
  var earlier = Outline(folder, io.walk(folder, _ => true))
  for _ in 0..max_tries {
    // A folder's time doesn't show a second change within the same tick.
    if earlier.has_changed_since(Clock.now() - tick) { _ = tasks.sleep(tick) }

    entries = io.walk(folder, _ => true)
    outline = Outline(folder, entries)
    if outline == earlier { return entries }
    earlier = outline
  }

  fail io.error(folder, :changed)
}

// Looks at each folder again, now that the walk is over.
fn Outline.new(top: Path, entries: [io.WalkEntry]) -> Outline {
  var folders: List<io.Stat?> = [io.stat(top)]
  for entry in entries {
    if entry.stat.kind is :folder { folders.push(io.stat_no_follow(entry.path)) }
  }

  Outline { names: entries.map(entry => entry.name), folders }
}

fn Outline.has_changed_since(self, time: Moment) -> Bool {
  @folders.any(folder => folder is some(stat) and stat.modified > FileTime.of(time))
}
