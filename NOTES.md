# Notes

## Open questions
- **Which format is the volume in?** SPEC.md names none, so it's the program's own (FORMAT.md). It
  isn't Microsoft's FAT, where the cluster after the table is always number 2, so that the front
  could never be evacuated without renumbering the rest.
- **What are the two plans?** Both move just the clusters in use that the table grows over.
  *Evacuating* retires the front clusters' numbers, so every other cluster keeps its own, but the
  table carries a dead entry for each retired number. *Renumbering* numbers the clusters afresh from
  the new table's end, so the table is as small as can be, but every link may change.
- **What is "cheaper"?** Fewer bytes written to the disk. In a tie, the plan that gives more
  clusters wins, and then evacuating.
- **Should growth settle for narrow entries when wider ones leave no room for the journal?** It
  refuses. A nearly full 32M volume of 512-byte clusters can grow to 32904K or 33200K, but not 33100K.
  Settling would gain a few hundred clusters there, and leave the rest of the disk unused.
- **Should the journal have a second copy?** It has one. If that's damaged while an interrupted growth
  waits to patch, no command can read the volume again.
- **Should files have checksums?** They have none, so damage to their bytes or names goes unnoticed,
  as does a swap of two links that leaves every chain the right length.
- **Should an image that was preallocated stay so?** Growth erases the added space by cutting the image
  and extending it, which leaves it sparse. So the disk has to be a file, and not a device.

## Rules that must always hold
1. Every file keeps its name and its exact bytes.
2. That is so wherever growth is interrupted, and growing again finishes the job.
3. Entries widen only when the new cluster count requires it.
4. As many clusters are moved as the preview showed, and a preview changes nothing.
5. Only data that the larger table displaces is moved.
6. The cheaper plan is the one that's carried out.
7. Growing needs only a few buffers, however large the volume is.

## Other rules
- Everything in the image past the volume's end is free space, which growth erases.
- `--size` can't shrink an image. If it has no room for another cluster, `grow` succeeds, and leaves
  the volume and the image's size as they are.
- The end of a disk goes unused if wider entries would give no more clusters than narrow ones, or if
  the volume has the 4,294,967,294 clusters that 32 bits can number.
- The table never shrinks, and the size of a cluster never changes.
- Evacuating isn't possible if its retired numbers would need wider entries than the count does.
- Evacuating may give slightly fewer clusters than renumbering would, and still wins if it's cheaper.
- A plan isn't possible unless its journal fits in the clusters that it adds. The journal is at most
  about the size of the entries and the catalog. If neither plan's fits, `grow` refuses, since nothing
  is kept outside the image.
- `list`, `preview` and `grow` fail on a volume with a broken chain, a lost cluster, or two chains that
  share a cluster. To keep memory small, files are compared by a 64-bit fingerprint, which never misses
  one stray link, and could miss several by a rare chance.
- `extract` fails on those too, but first copies the files out, as far as the first broken chain. If it
  fails, what it has written stays, and may be wrong or cut short.
- Growth has the host set aside all the space that it needs before it switches the header, so a full
  host stops it while the files can still be read. On a host that can't do that, it goes ahead.
- Moves are recorded every 16 MB. A resumed run copies the unrecorded ones again, and any whose copies
  were lost. The count that it prints is the whole growth's, with each cluster counted once.
- An interrupted growth remembers its size, once its first header is written. Until the header is
  switched, the files can be read, and another `--size` can be chosen, down to the old volume's. The
  image then takes that size, and if it has no room for another cluster, the growth is called off.
  After the switch, `list`, `extract` and any other size are refused until `grow` has finished.
- If the image is made larger before the header is switched, resuming with no `--size` fills it.
- If it's cut short between runs, resuming restores its size. But `grow` refuses if the cut took part
  of the old volume, or of the journal once the header is switched.
- Commands on one image take turns, apart from those that only read.
- `create` and `extract` never replace a file. A volume holds the names and bytes of plain files and
  folders, and no modes or times. `create` refuses links and devices.
- Sizes such as 64M are in powers of 1,024.
