# volgrow

Enlarges a cluster-chain volume in place. The allocation table at the front grows, with wider entries
if it needs them, and only the clusters that it displaces are moved. Files can be put in and removed in
place too. A volume lives in an image file, which simulates its disk. FORMAT.md gives the format, which
is not Microsoft's FAT.

Build it with `stet build -o tmp/volgrow`, and put that on your PATH. Then, in an empty folder:

    $ mkdir site && seq 150000 > site/orders.txt
    $ volgrow create disk.img --size 1M --cluster-size 512 --from site
    $ volgrow preview disk.img --size 16M
    volume:    2,026 clusters of 512 bytes, with 12-bit entries
    evacuate:  moves 122 clusters and writes 132,888 bytes, for 32,624 clusters with 16-bit entries
    renumber:  moves 122 clusters and writes 132,648 bytes, for 32,624 clusters with 16-bit entries
    plan:      renumber, moving 122 clusters
    $ volgrow grow disk.img --size 16M | tail -1
    done:      moved 122 clusters
    $ volgrow list disk.img
    32,624 clusters of 512 bytes, with 16-bit entries
          938895  orders.txt
    1,835 clusters in use
    $ volgrow extract disk.img copy && diff -r site copy

If the image has been made larger already, leave out `--size`. If `grow` is interrupted, run it again.
A command exits with 1 if it fails, and with 2 if its arguments are wrong. `list` holds its listing in
memory, and lets go of the volume before it prints, so it can be piped into a loop of `remove`.

`extract` goes on past each file whose chain is broken. It keeps what it could read of those, names them
on standard error, copies all the others and exits with 1. Any other failure, such as a broken catalog
or a full host, stops it.

## Changing files
    $ echo '<p>January hours</p>' > jan.html
    $ volgrow put disk.img jan.html --as news/jan.html
    files:     1 added, 0 replaced, 0 removed
    free:      30,788 clusters
    $ volgrow remove disk.img orders.txt
    files:     0 added, 0 replaced, 1 removed
    free:      32,622 clusters

`put IMAGE SOURCE [--as NAME]` copies in a file, or a folder's contents. They go at the top, unless NAME
gives the file's path or the folder to put them in. Missing folders are made. A file of the same name
is replaced and keeps its place in `list`, and new names come last. It refuses to swap a file for a
folder or the reverse, and refuses links, devices, paths over 65,535 bytes and the image itself. If it
lacks clusters, it names a `--size` to grow to.

`put IMAGE SOURCE [--as NAME] --mirror` puts a folder, and also removes every file and folder that it
lacks, from the folder NAME or else from the whole volume. It refuses a file, or a folder with no
file at any depth. It needs only the free clusters that its new and changed files take, and any that
the catalog would gain from one more record for each of the source's names. The removed files make no
room for those, so that an interrupted mirror can be undone. If it lacks some, grow the volume to the
`--size` that it names, or `remove` the largest old files first.

`remove IMAGE NAME` removes a file, or a folder with all that's in it, even if no cluster is free.
NAME is a path from the volume's top, with no empty, `.` or `..` part. After `--as`, no part can be
longer than 255 bytes, since most hosts couldn't extract it.

Each happens wholly or not at all. If one is interrupted, the next `put`, `remove` or `grow` finishes
it without its source, unless it had changed nothing yet. Until then the other commands may refuse.

## How it works
- **Evacuating** retires the displaced clusters' numbers. All the others keep theirs, so little else
  is rewritten. It tends to win when the table grows a little.
- **Renumbering** starts the numbers again after the new table. Every link may change, but the table
  has no dead entries, so it displaces less. It tends to win when the table grows a lot.

`grow` takes the plan that writes fewer bytes. It copies the displaced clusters into the added space,
and saves the changes to the table and the catalog there as a journal. Then it switches the header,
and replays the journal. Start reading at src/plan.stet and src/growth.stet.

A 2 GB volume of 200,000 files in 512-byte clusters grew to 4 GB in 0.3 s, and on to 200 GB in 4 s.
Growing took about 1.2 MB of memory at every size, up to the format's limit of 4 billion clusters.

`put` writes its files and a new catalog into free clusters, where they change nothing. Then it links
them and frees what they replace, in small steps whose journals fit beside the headers. `remove` frees
its files and closes up the catalog in the same way. Start reading at src/update.stet and src/steps.stet.
A mirror (src/mirror.stet) copies only the files that differ, appends the source's records to the
catalog, and closes that up as `remove` does. If it removes nothing and has room, it's a plain `put`.

A step rewrites 3 KB and takes three syncs, so a large change is as slow as the disk's syncs. In
512-byte clusters, putting or removing 1 GB takes about 8,000 of them, and removing the first of
200,000 files about 9,000. Each took 3 s or less, in under 2 MB of memory, where a sync takes 0.1 ms.
Putting those 200,000 files took 3 s and 70 MB. Both commands check the whole volume before and after,
which takes 12 s at the format's limit. Mirroring the 200,000 files took 4 s if none had changed and
8 s if all had, in under 90 MB. Freeing 1.8 million clusters that were wholly scattered took 3 minutes.

## Limits
- `grow` refuses a size whose added space has no room for its journal, even if a smaller one works. A
  nearly full 32M volume of 512-byte clusters can grow to 32904K or 33200K, but not 33100K.
- The journal has one copy. If that's damaged while an interrupted command waits to replay it, no
  command can read the volume again.
- Files have no checksums, so damage to their bytes or names goes unnoticed, as does a swap of two
  links that leaves every chain the right length. If one link strays into another file and leaves its
  own chain the right length, `extract` fails, but can't name the file that it has copied wrongly.
- `create` and `put` notice a move within the source by listing it until two listings agree, in their
  names and in every folder's modification time. One move is always noticed. Several could hide a file
  from both listings, but only if those times don't show them: where they're put back afterwards, or
  are cached or coarser than 10 ms, as on NFS or FAT.
- The files are then read by the names that were listed. If one has gone or changed its size by then,
  the command fails. Any other later change to the source can go unnoticed.
- Growth leaves an image sparse, even one that was preallocated, since it erases the added space by
  cutting the image and extending it. So the disk has to be a file, and not a device.

## What's proved
The proofs cover single steps. That the steps add up, so that every file keeps its name and bytes even
after an interruption, is only tested. What's proved of an image's contents supposes that nobody else
changes it while it's being read.

Of the plan for a growth:
- Entries widen exactly when the new cluster count is too large for the old width.
- A plan fits on its disk, and gives each cluster a place of its own. Only those that the new table
  covers get a new place, which is clear of the old volume, the new table and the journal.
- Renumbering has a plan whenever a larger volume fits, and gets the most clusters that fit without
  shrinking the table.
- Evacuating keeps the number of each cluster that stays. It has a plan whenever a larger volume can
  fill the disk that way, and gets the most clusters that way allows.
- Either plan may be refused for want of room for its journal. Of those that are left, the one with the
  lower estimated cost is chosen, and the new header describes that one.
- The preview's count of moves is the number of clusters in use that the new table covers.
- `preview` only reads and locks. The compiler checks this one.

Of carrying a growth out:
- Each displaced cluster in use is copied to its planned place, and no other is. A resumed run skips
  those that it takes to be copied already, and still counts them.
- Moving the clusters and saving the journal never overwrite or cut off the old table or clusters.
  Nor does calling a growth off cut into them.
- The patches worked out for the table hold just the planned links, and none that's needed is left out.
  This supposes that the added space has been zeroed.
- The patches worked out for the catalog point each record at its first cluster's new number. They
  change nothing else, each goes to the right place, and none that's needed is left out.

Of journals and headers, in a growth, a `put` or a `remove`:
- A patch is encoded as FORMAT.md says.
- A journal is only replayed after a header that names it has been written.
- A replay that succeeds has made all of its journal's patches, in order. No replay can overwrite a
  header or its own journal.
- A header decodes as it was encoded, and is written to both of its places.
- A growth's last stage replays its journal before it clears it from the header. It's only tested that
  a resumed growth goes to that stage, and that `put` and `remove` replay every journal that they save.

Of `put`, with or without `--mirror`, and `remove`:
- Once the image is open, they create no file and never ask the host to resize one. The compiler checks
  this one. That no write lands past the image's end, and so enlarges it, is only tested.
- The search for clusters to fill finds only free ones, in order, and misses none. That the files are
  written into those is only tested.
- A step's journal never starts where the previous step's does. For the first step after an
  interruption, that's only tested.
- A mirror's step only marks a name as removed if it's in the folder that the step was given. It's only
  tested that this is the `--as` folder, that the source lacks the name, and that nothing else outside
  the folder changes.
- A mirror only starts to remove names if its listing of the source has a file. That rule is checked on
  every call.
- A refusal only names a `--size` whose preview adds the clusters that were found to be lacking. That
  rule is checked on every call. Counting them is only tested.

Of every command:
- It prints nothing while it has the image open, apart from `grow`'s plan and a note that it's waiting
  for the lock. The compiler checks this one, of the function that opens and closes the image.

## What's only tested
- That the steps add up, so that every file keeps its name and bytes. No proof covers passing the
  patches to the journal, writing it out, or zeroing the added space. Both plans are checked against a
  separate, plain reader of the format, on generated and fragmented volumes, with folders and with
  names up to the longest allowed.
- That growth resumes, including the order of its syncs, and which earlier copies it trusts.
  - A small growth gets a kill, a failure and a torn power cut at each of its writes, and a second
    cut as it resumes.
  - Larger ones get a torn power cut at each write, and all but the largest get a failure too. They
    cover both plans, retired numbers, a table of several pages, and a journal and a run of moves
    that are larger than a buffer.
  - Sparse images get a failure at each write and sync, and a host that fills up.
  - test/kill.sh kills the real program before and after it records some moves, and as it patches.
- That the estimated cost is the number of bytes written, and that a plan is only refused when
  the added space is less than its journal might take. Each run also checks, before it switches the
  header, that it has moved as many clusters as its preview showed.
- That memory stays small. test/memory.stet holds it to 3 MB on a volume of 150,000 files that are
  wholly fragmented, and needs GNU time. test/largest.sh holds it to 8 MB at the format's limit,
  and is skipped on a host that can't make a sparse file of 3 TB.
- The size that an image is left with, when another is chosen or it's cut short between runs.
- That `put` and `remove` leave the right files, in the right order, with no cluster lost, and that
  `put` needs just the clusters that it should. No proof covers what a step changes in the table or
  the catalog, or that its journal fits. The plain reader checks generated and fragmented volumes,
  with growths in between, and the size that's named is grown to and tried.
- That a mirror leaves just the source's names and bytes, keeps every file outside NAME, and needs the
  clusters that it should. It's checked in the same way, and on volumes with just that many free, one
  fewer, or none.
- That they happen wholly or not at all. Small and long ones get a failure and a torn power cut at each
  write. Small ones also get a kill, and a second fault at each write of the recovery. A put or a
  mirror into a sparse image gets a failure at each write, and a host that fills up. Pairs of commands
  are run at once.
- test/update.sh kills the real `put`, mirror and `remove`, and holds them to 3 MB of memory with a 22 MB
  file and a folder of 50,000 names. test/memory.stet does the same for memory on its volume.
- That a move within the source loses nothing. `create`, `put` and a mirror get a rename before each of
  their file operations, and generated series of moves as they list.
- test/pipes.sh gives the real `list` readers that are slow, stop early or change the volume.
- `create`, `list`, `extract`, and the refusal of damaged images. A small volume is tried with each of
  its links leading to each of its clusters, and `extract` has to copy just what a plain reader does.

All of this takes the disk to honor a sync that succeeds, to keep the old bytes after one that fails,
and a torn write to spoil only its own 512-byte sectors. It also takes space that the host has set
aside to be as safe as space that's been written. The simulated disk of the tests does all that, and
no real failing disk has been tried.
