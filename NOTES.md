# Notes

A change is a `put`, with or without `--mirror`, or a `remove`.

## Rules that must always hold
1. Every file keeps its name and exact bytes through any series of growths and changes, unless a change
   replaces or removes it. Every file that's put has its source's bytes.
2. Rule 1 holds wherever a command is interrupted. Growing again finishes a growth. A change happens
   wholly or not at all: no command shows part of one, and the next `put`, `remove` or `grow` finishes
   or undoes it without its source.
3. Entries widen only when the new cluster count requires it.
4. Growth carries out the cheaper plan, and moves only the data that the larger table displaces.
5. As many clusters are moved as the preview showed, and a preview changes nothing.
6. A change loses no space, never alters the image's size, and keeps nothing outside the image.
7. Growth needs only a few buffers, however large the volume is. A change's memory may grow with the
   number of names put, but not with the volume or a file's size.
8. A mirror leaves exactly the source's names and bytes in the place mirrored, and every file outside
   that place as it was. It never removes a file that its source had under that name throughout.
9. What's renamed or moved within the source while `create` or `put` lists it is stored under its old
   or new name, or else the command fails and changes no file. README.md has the limit.
10. `list` shows the volume as it stood at one moment, and holds up no command while it waits for its
    reader. Its memory may grow with the listing.
11. Where the header and catalog are sound, a broken chain never keeps `extract` from a sound file.

## Other rules
Choosing a growth:
- If both plans write as many bytes, the one that gives more clusters wins, and then evacuating.
- Evacuating may give slightly fewer clusters than renumbering would, and still wins if it's cheaper.
- Evacuating isn't possible if its retired numbers would need wider entries than the count does.
- Each plan's journal has to fit in the clusters that it adds, and `grow` only refuses if neither does.
  A journal is at most about the size of the entries and the catalog.
- `--size` can't shrink an image. If it has no room for another cluster, `grow` succeeds, and leaves
  the volume and the image's size as they are.
- The end of a disk goes unused if wider entries would give no more clusters than narrow ones, or if
  the volume has the 4,294,967,294 clusters that 32 bits can number.
- The table never shrinks, and the size of a cluster never changes.

Interruptions:
- Moves are recorded every 16 MB. A resumed run copies the unrecorded ones again, and any whose copies
  were lost. The count that it prints is the whole growth's, with each cluster counted once.
- An interrupted growth remembers its size, once its first header is written. Until the header is
  switched, the files can be read, and another `--size` can be chosen, down to the old volume's. The
  image then takes that size, and if it has no room for another cluster, the growth is called off.
  After the switch, `list`, `extract` and any other size are refused until `grow` has finished.
- If the image is made larger before the header is switched, resuming with no `--size` fills it. If
  it's cut short between runs, resuming restores its size. But `grow` refuses if the cut took part of
  the old volume, or of the journal once the header is switched.
- `put` and `remove` refuse while a growth is unfinished, even one that's still moving.
- A change that's interrupted before its first step is recorded (FORMAT.md) has changed nothing. After
  that, `list`, `extract` and `preview` refuse until it's finished. The next `put`, `remove` or `grow`
  finishes it even if that command is then refused, unless the image has been cut short.
- On a sound volume, even a change that's refused writes the header again, as it was, in case an
  interrupted run left it short of durable.
- Growth has the host set aside the space that it needs before it switches the header, and `put` does
  before it writes a cluster. So a full host stops them while the files can still be read. On a host
  that can't set space aside, they go ahead.

Sources and changes:
- `create` and `extract` never replace a file, and `create` refuses links and devices.
- A SOURCE that's a link is followed if it leads to a folder, and is otherwise refused.
- `create` and `put` fail if a source folder is still changing at their third try to list it.
- `put` fails, and leaves the files as they were, if a source file changes while it's being copied.
- A plain `put` needs free clusters for every file that it copies and for a whole new catalog, even if
  it changes nothing. Its refusal says how many it lacks, and names no `--size` if the format has none.
- In the room that a mirror needs, the source's names include NAME and the folders above it.
- A mirror counts a file as replaced even if its bytes are the same.
- A file of no bytes is enough for a source to be mirrored, and the empty folders beside it are too.
- `remove` keeps the other names in their order.

Damage and sharing:
- `list`, `preview`, `grow`, `put` and `remove` fail on a volume with a broken chain, a lost cluster,
  or two chains that share a cluster. To keep memory small, files are compared by a 64-bit fingerprint,
  which never misses one stray link, and could miss several by a rare chance.
- `extract` fails on those too, but first copies the files out. It names broken files as `list` shows
  them, when it ends, and then gives the failure that ended it. What it has written stays.
- Commands on one image take turns, apart from those that only read. Each prints once its turn is
  over, except that `grow` shows its plan before it starts.
