# Reviews

## 2027-01-08, at 7f34682
I found two bugs, and neither is in growth.

### Bugs
**1. A mirror silently drops a folder's files if it's renamed while the source is being listed.**

    mkdir -p site/news
    echo i > site/index.html; echo j > site/news/jan.html; echo f > site/news/feb.html
    volgrow create disk.img --size 1M --from site
    (sleep 1; mv site/news site/archive) &
    strace -f -o /dev/null -e inject=getdents64:delay_exit=2s:when=2 \
      volgrow put disk.img site --mirror

strace only adds a pause. Without it, on a site of 50,000 files in 200 folders, a rename 6 to 15 ms
after the start dropped that folder's 250 files in five runs out of five.

- Right answer: exit 1 with the files as they were, as when the rename comes a moment later. Or else
  the volume has both pages, under `news` or under `archive`. The source had them the whole time, and
  rule 13 says that a mirror leaves exactly the source's names and bytes.
- What it did: printed `0 added, 1 replaced, 2 removed` and exited with 0. The volume has index.html
  and an empty `news`, which the source never looked like. Plain `put` and `create --from` also leave
  the pages out and exit with 0.

**2. Piping `list` into a loop of `remove` hangs for good, once the listing is larger than a pipe.**

    mkdir -p site/old; for i in $(seq 3000); do echo $i > site/old/page-$i.html; done
    volgrow create disk.img --size 16M --from site
    volgrow list disk.img | while read size name; do
      case $name in old/*) volgrow remove disk.img "$name";; esac
    done

- Right answer: the pages are removed, or a command fails. NOTES.md says that commands take turns, and
  this is the plain way to remove by a pattern. With the listing saved to a file first, it takes 9 s.
- What it did: the first `remove` printed "waiting for the lock on disk.img", and neither it nor `list`
  ever ended. I stopped them after 90 s. The image was unchanged.

### For the owner to decide
README.md or NOTES.md names these gaps. I tried each, and each could hurt a user.
- **A mirror can be refused though it only deletes.** A 1M volume has six files of 100K and old.html.
  Mirroring it without old.html "lacks 49 clusters", though nothing has to be copied. A full one with
  120 small pages and a file of 132 clusters "lacks 1 cluster" to drop that file. `remove` needs no
  room. These are the two open questions in NOTES.md.
- **The removed files make no room for new ones.** Mirroring one new file of 500K over that first
  volume "lacks 24 clusters", though it would free 151.
- **A source with only an empty folder in it empties the site.** With just `assets/`, as a failed build
  might leave, a mirror removed all seven files and exited with 0.
- **One damaged byte in a waiting journal locks up every file.** After a kill of `remove` and such a
  byte, `grow` can't finish the change, and `extract` rescues nothing.
- **Damage to a file's bytes goes unnoticed.** `extract` gave the wrong bytes, and exited with 0.
- **Growth gives up preallocated space.** An image that had 8 MB on the host was left with 1 MB.
- **Some sizes are refused between two that work,** as README.md's 33100K is.

These aren't named there, and an owner could fairly accept them.
- If SOURCE is a link that's switched to another release during a mirror, and their files have the same
  sizes, the volume can get some files from each, with exit 0.
- `create` doesn't notice a file that's rewritten at the same size as it's copied. It stored the old
  first byte and the new last one, and exited with 0.
- If the image is moved aside and replaced while `put` waits for its lock, `put` reports success, and
  the image of that name doesn't have the file.
- Running an interrupted `remove` again finishes it, and then exits with 1, since the name is gone.
- If its output can't be written, `put` exits with 101 and not 1.

### What else was tried, with nothing found
- About 3,500 random volumes of up to 25 puts, mirrors, removals and growths each, against a separate
  reader and model in Python. They had all four widths, and odd names such as newlines, invalid UTF-8
  and parts of 255 bytes. Half the commands were given a kill or a failed call, and about 4,700 changes
  were left unfinished and then recovered. Each of some 5,000 sizes that a refusal named was enough.
- About 5,800 images with a damaged byte or cut short, some with a change or a growth unfinished. No
  command panicked or hung on one.
- Failed reads of the source, links to the image and the source, the image inside the source or replaced
  as it's written, named pipes as the source, paths of 5,000 bytes or 1,500 folders, and signals.
- 100,000 files, growth to 100G, and the refusal of a 1 TB file. No command took over 5 s.

Power cuts weren't tried.

### What's called proved
I planted six slips in a copy, and all 115 claims were still proved. I didn't run the tests on it.
1. An update skips the replay of a small journal.
2. A resumed update saves its next journal over the one that the header names.
3. A resumed growth overlooks its waiting journal, and so forgets it.
4. An update stores a table entry in its neighbor's place.
5. `put` writes its files past the image's end, which enlarges it.
6. `put` and `remove` create an image that's missing.

README.md's wording ruled out the first and the third, and could be read to rule out the rest. The next
commit corrects it.

## 2027-01-08, a second review, at 154c01e
I looked where the review above didn't, and found no new bug. The code hasn't changed since, so its two
bugs are still open.

### For the owner to decide
README.md or NOTES.md names these gaps, and the list above doesn't have them. I tried each.
- **On a disk with 4K sectors, a torn write can lose files that weren't being changed.** README.md
  supposes 512-byte sectors, but many disks have 4K ones. I made a 16M volume of 600 pages, and put one
  small file. At each of its 18 writes in turn, I killed it and filled that write's 4K block with junk.
  - Six of them left a volume that `grow` couldn't repair and `extract` failed on, with clusters of
    4096 bytes or of 512.
  - With 512-byte clusters, one more spoiled six other pages, and `extract` exited with 0.
- **One broken link keeps `extract` from every later file.** In a volume of 100 pages, I zeroed the
  first page's table entry (byte 8193 of a 1M image). `extract` copied that page and none of the 99
  sound ones, and didn't name it. `remove` and a mirror both refuse the volume, so nothing can mend it.
- **Modes aren't kept.** A `.env` of mode 600 was extracted as 644, which anyone on the host can read.
  A `run.cgi` of mode 755 was too, so it no longer runs.
- **A removed file's bytes stay in the image.** After `put`, `remove` and `grow`, `grep` still found a
  password in it.
- **Removing one page can take over a thousand syncs.** The first of 20,000 pages took 1,263, by
  `remove`, and about as many by a mirror. With 10 ms added to each sync, as on a spinning disk,
  `remove` took 14 s, and the volume can't be read meanwhile.
- **Growth erases whatever follows the volume in its image.** A line that I had appended was gone, with
  no warning.
- **An interrupted `extract` can't be run again as it was.** Ctrl-C left a file cut short under its own
  name, and the next run stopped there with "it already exists".

These aren't named there, and an owner could fairly accept them.
- `list` shows a control character or a byte that isn't UTF-8 as U+FFFD. So a name such as Latin-1
  `café`, copied from the listing, "isn't in the volume" for `remove`. Its real bytes work.
- Ctrl-C during `create` leaves a file that isn't a volume, and has to be deleted before the next try.

### What else was tried, with nothing found
- **Power cuts,** simulated from the built program's own writes and syncs, as strace recorded them. Each
  512-byte sector that wasn't synced was kept, lost or filled with junk, and each resize kept or lost.
  About 63,000 cuts and 27,000 kills, up to three in a row, hit growths, puts, mirrors and removals and
  their recoveries. A separate reader in Python always found the old files or the new, with no cluster
  lost. No real disk lost power.
- Those ran on about 800 volumes that Python wrote from FORMAT.md, with scattered chains, retired numbers,
  spare table space and junk in the free clusters. In about 1,400 growths that weren't interrupted, the
  bytes written, apart from headers, were just what the preview said.
- 188 growths of a 90M volume that move enough to record their progress, given kills and failed syncs.
  Between runs the image was cut, or cut and extended, or another size was chosen.
- Two mirrors, a growth and two extracts running side by side on one image: about 11,600 commands, of
  which 2,450 were killed. No extract that succeeded showed part of a change.
- A file of over 4 GB, with clusters of 512 bytes and of 64K, through growth to 1000G and 15T. A full
  volume whose cluster numbers end at 2^32 - 1. On that one, with its 16 GB table, a `put` took 41 s to
  name a `--size`.
- A source file or folder swapped for a link or a pipe after it's listed. Extracting into a folder that
  holds links, pipes and sockets. Names and arguments that look like options, shell patterns or the
  escapes for invalid bytes. Empty arguments, odd sizes, closed standard streams, limits on file size
  and open files, and a host that can't set space aside.

As the issue asked, I didn't check what's called proved again.
