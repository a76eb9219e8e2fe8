# volgrow

Your website lives on a volume, and the volume is full. You've been given a larger disk, but the volume
can't use the extra space until its own bookkeeping grows, and your files are in the way of that.
volgrow enlarges the volume where it is. It shows the cost first, moves only the data that's in the
way, and carries on after an interruption. It can also add, replace and remove the volume's files.

The disk is simulated by an ordinary file, which is called an **image**. The volume in it has a format
of its own, which is given in FORMAT.md and is not Microsoft's FAT. This page uses these words for its
parts:

- A **cluster** is a block of a fixed size. A file is kept in as many clusters as it needs, and they
  needn't be next to each other.
- The **table** lies in front of the clusters, and has an **entry** for each. An entry says that its
  cluster is free, or ends a file, or else links to the file's next cluster, so each file is a
  **chain**. More clusters need a longer table, and sometimes wider entries to hold their larger
  numbers.
- The **catalog** has a **record** for each file and folder, with its name, size and first cluster.
- The **header** comes first of all. It says where the rest is, and whether any work is unfinished.
- A **journal** is a list of patches to the table and the catalog, which is saved before any of them is
  made. Making them is called replaying it, and can start again after an interruption.

## Growing a volume
Build the program in this project's folder, and then move to an empty one:

    $ stet build -o tmp/volgrow
    $ export PATH="$PWD/tmp:$PATH"
    $ cd "$(mktemp -d)"

Make a small site, and a volume that it nearly fills. Sizes such as 1M are in powers of 1,024.

    $ mkdir site && seq 150000 > site/orders.txt
    $ volgrow create disk.img --size 1M --cluster-size 512 --from site

`preview` shows what it would cost to grow to a larger disk, and changes nothing.

    $ volgrow preview disk.img --size 16M
    volume:    2,026 clusters of 512 bytes, with 12-bit entries
    evacuate:  moves 122 clusters and writes 132,888 bytes, for 32,624 clusters with 16-bit entries
    renumber:  moves 122 clusters and writes 132,648 bytes, for 32,624 clusters with 16-bit entries
    plan:      renumber, moving 122 clusters

The larger table will cover the first clusters, so those have to move. There are two plans for that:
- **Evacuating** retires the moved clusters' old numbers. All the others keep theirs, so little else is
  rewritten. It tends to win when the table grows a little.
- **Renumbering** starts the numbers again after the new table. Every link may change, but the table
  has no retired entries, so it covers less. It tends to win when the table grows a lot.

`grow` shows the same lines, and then carries out the plan that writes fewer bytes. If the image has
been made larger already, leave out `--size`. If `grow` is interrupted, run it again.

    $ volgrow grow disk.img --size 16M | tail -1
    done:      moved 122 clusters

`list` shows the files and checks the volume, and `extract` copies the files out.

    $ volgrow list disk.img
    32,624 clusters of 512 bytes, with 16-bit entries
          938895  orders.txt
    1,835 clusters in use
    $ volgrow extract disk.img copy && diff -r site copy

A command exits with 1 if it fails, and with 2 if its arguments are wrong.

## Changing files
`put` copies files into a volume, and `remove` takes them out.

    $ echo '<p>January hours</p>' > jan.html
    $ volgrow put disk.img jan.html --as news/jan.html
    files:     1 added, 0 replaced, 0 removed
    free:      30,788 clusters
    $ volgrow remove disk.img orders.txt
    files:     0 added, 0 replaced, 1 removed
    free:      32,622 clusters

`put IMAGE SOURCE [--as NAME]` copies in a file, or a folder's contents. They go at the top, unless NAME
gives the file's path or the folder to put them in. Missing folders are made. A file of the same name
is replaced and keeps its place in `list`, and new names come last. It refuses to swap a file for a
folder or the reverse, and refuses links, devices, paths over 65,535 bytes and the image itself. If it
lacks clusters, it names a `--size` to grow to.

To publish a whole site, add `--mirror`. A **mirror** puts a folder, and also removes every file and
folder that the source lacks, from the folder NAME or else from the whole volume.

    $ volgrow put disk.img site --mirror
    files:     1 added, 0 replaced, 1 removed
    free:      30,789 clusters

A mirror refuses a file, or a folder with no file at any depth. It needs only the free clusters that its
new and changed files take, and any that the catalog would gain from one more record for each of the
source's names. The removed files make no room for those, so that an interrupted mirror can be undone.
If it lacks some, grow the volume to the `--size` that it names, or `remove` the largest old files
first.

`remove IMAGE NAME` removes a file, or a folder with all that's in it, even if no cluster is free.
NAME is a path from the volume's top, with no empty, `.` or `..` part. After `--as`, no part can be
longer than 255 bytes, since most hosts couldn't extract it. `list` holds its listing in memory, and
lets go of the volume before it prints, so it can be piped into a loop of `remove`.

Each of these changes happens wholly or not at all. If one is interrupted, the next `put`, `remove` or
`grow` finishes it without its source, unless it had changed nothing yet. Until then the other commands
may refuse.

## Rescuing files
If a volume is damaged, `extract` goes on past each file whose chain is broken. It keeps what it could
read of those, names them on standard error, copies all the others and exits with 1. Any other failure,
such as a broken catalog or a full host, stops it.

## What's proved and what's tested, in short
Stet's prover checks a claim for every input, while a test tries only some. Here the proofs cover single
steps, and most of them are about growth. It's proved that entries widen only when they must, that the
plan with the lower estimated cost is chosen, and that the preview counts just the clusters in use that
the new table covers. It's also proved that those are the ones that are copied, and that copying them
doesn't overwrite the old table or clusters.

The promise that matters most is only tested: that the steps add up, so that every file keeps its name
and bytes, even after an interruption. The tests compare volumes with what a separate, plain reader of
the format finds in them, and cut the power or fail the write at each write of a simulated disk. Nearly
all of `put` and `remove` is only tested too, and so is what `create`, `list` and `extract` produce. No
real failing disk has been tried. The last two sections have the details.

To run the proofs, use `stet prove`, and to run the tests, use `stet test --thorough --scripts`.

## Limits
Of growth:
- Growth erases whatever follows the volume in its image.
- `grow` refuses a size whose added space has no room for its journal, even if a smaller one works. A
  nearly full 32M volume of 512-byte clusters can grow to 32904K or 33200K, but not 33100K.
- Growth leaves an image sparse, even one that was preallocated, since it erases the added space by
  cutting the image and extending it. So the disk has to be a file, and not a device.

Of interruptions and damage, where a torn write is one that a power cut leaves half done:
- On a disk with 4K sectors, a torn write can lose files that weren't being changed.
- What an interrupted `create` or `extract` leaves has to be deleted before the next try.
- The journal has one copy. If that's damaged while an interrupted command waits to replay it, no
  command can read the volume again.
- Files have no checksums, so damage to their bytes or names goes unnoticed, as does a swap of two
  links that leaves every chain the right length. If one link strays into another file and leaves its
  own chain the right length, `extract` fails, but can't name the file that it has copied wrongly.

Of a source that changes while it's read:
- `create` and `put` notice a move within the source by listing it until two listings agree, in their
  names and in every folder's modification time. One move is always noticed. Several could hide a file
  from both listings, but only if those times don't show them: where they're put back afterwards, or
  are cached or coarser than 10 ms, as on NFS or FAT.
- The files are then read by the names that were listed. If one has gone or changed its size by then,
  the command fails. Any other later change to the source can go unnoticed.
- A SOURCE link that's switched during a put can mix two releases, and `create` misses a rewrite at the same size.

Of what's kept and shown:
- Modes and times aren't kept, and a removed file's bytes stay in the image.
- A name that isn't UTF-8, or has a control character, can't be copied from `list` into `remove`.
- Output that can't be written gives exit code 101, or 1 if it's the plan that `grow` shows first.

## How it works
`grow` copies the clusters that have to move into the added space, and saves its journal there too. Then
it switches the header to the new volume, and replays the journal. Start reading at src/plan.stet and
src/growth.stet.

A 2 GB volume of 200,000 files in 512-byte clusters grew to 4 GB in 0.3 s, and on to 200 GB in 4 s.
Growing took about 1.2 MB of memory at every size, up to the format's limit of 4 billion clusters.

`put` writes its files and a new catalog into free clusters, where they change nothing. Then it links
them and frees what they replace, in small steps whose journals fit beside the header's two copies.
`remove` frees its files and closes up the catalog in the same way. Start reading at src/update.stet and
src/steps.stet. A mirror copies only the files that differ, appends the source's records to the catalog,
and closes that up as `remove` does. If it removes nothing and has room, it's a plain `put`. Its code is
in src/mirror.stet, src/append.stet and src/mirror_steps.stet.

A step rewrites 3 KB and takes three syncs, each of which waits until the disk has saved what was
written. So a large change is as slow as the disk's syncs. In 512-byte clusters, putting or removing
1 GB takes about 8,000 of them, and removing the first of 200,000 files takes about 9,000. Each took 3 s
or less, in under 2 MB of memory, where a sync takes 0.1 ms.

Putting those 200,000 files took 3 s and 70 MB. Mirroring them took 4 s if none had changed and 8 s if
all had, in under 90 MB. Freeing 1.8 million clusters that were wholly scattered took 3 minutes. `put`
and `remove` check the whole volume before and after, which takes 12 s at the format's limit.

## What's proved, in detail
What's proved of an image's contents supposes that nobody else changes it while it's being read. A
cluster is called displaced if the new table covers it.

Of the plan for a growth:
- Entries widen exactly when the new cluster count is too large for the old width.
- A plan fits on its disk, and gives each cluster a place of its own. Only those that the new table
  covers get a new place, which is clear of the old volume, the new table and the journal.
- Renumbering has a plan whenever a larger volume fits, and gets the most clusters that fit without
  shrinking the table.
- Evacuating keeps the number of each cluster that stays. It has a plan whenever a larger volume can
  fill the disk that way, and gets the most clusters that way allows.
- Either plan may be refused for want of room for its journal. Of those that are left, the one with the
  lower estimated cost is chosen, and the new header describes that one.
- The preview's count of moves is the number of clusters in use that the new table covers.
- `preview` only reads and locks. The compiler checks this one.

Of carrying a growth out:
- Each displaced cluster in use is copied to its planned place, and no other is. A resumed run skips
  those that it takes to be copied already, and still counts them.
- Moving the clusters and saving the journal never overwrite or cut off the old table or clusters.
  Nor does calling a growth off cut into them.
- The patches worked out for the table hold just the planned links, and none that's needed is left out.
  This supposes that the added space has been zeroed.
- The patches worked out for the catalog point each record at its first cluster's new number. They
  change nothing else, each goes to the right place, and none that's needed is left out.

Of journals and headers, in a growth, a `put` or a `remove`:
- A patch is encoded as FORMAT.md says.
- A journal is only replayed after a header that names it has been written.
- A replay that succeeds has made all of its journal's patches, in order. No replay can overwrite a
  header or its own journal.
- A header decodes as it was encoded, and is written to both of its places.
- A growth's last stage replays its journal before it clears it from the header. It's only tested that
  a resumed growth goes to that stage, and that `put` and `remove` replay every journal that they save.

Of `put`, with or without `--mirror`, and `remove`:
- Once the image is open, they create no file and never ask the host to resize one. The compiler checks
  this one. That no write lands past the image's end, and so enlarges it, is only tested.
- The search for clusters to fill finds only free ones, in order, and misses none. That the files are
  written into those is only tested.
- A step's journal never starts where the previous step's does. For the first step after an
  interruption, that's only tested.
- A mirror's step only picks a name to remove if it's in the folder that the step was given. It's only
  tested that this is the `--as` folder, that the source lacks the name, that the right record is then
  marked, and that nothing else outside the folder changes.
- A mirror only starts to remove names if its listing of the source has a file. That rule is checked on
  every call.
- A refusal only names a `--size` whose preview adds the clusters that were found to be lacking. That
  rule is checked on every call. Counting them is only tested.

Of every command:
- A command prints nothing while it has the image open, apart from `grow`'s plan and a note that it's
  waiting for the lock. The compiler checks this one, of the function that opens and closes the image.

## What's only tested, in detail
A module's own tests are beside it in src/. Those that run whole commands are in src/commands/ and
src/main.tests, and the scripts in test/ run the built program on real files.

- No proof says that the steps add up, so that every file keeps its name and bytes. Nor does one cover
  passing the patches to the journal, writing it out, or zeroing the added space. Both plans are checked
  against the plain reader, src/model.tests, on generated and fragmented volumes, with folders and with
  names up to the longest allowed.
- The tests check that growth resumes, including the order of its syncs, and which earlier copies it
  trusts.
  - A small growth gets a kill, a failure and a torn power cut at each of its writes, and a second
    cut as it resumes.
  - Larger ones get a torn power cut at each write, and all but the largest get a failure too. They
    cover both plans, retired numbers, a table of several pages, and a journal and a run of moves
    that are larger than a buffer.
  - Sparse images get a failure at each write and sync, and a host that fills up.
  - test/kill.sh kills the real program before and after it records some moves, and as it patches.
- They check that the estimated cost is the number of bytes written, and that a plan is only refused
  when the added space is less than its journal might take. Each run also checks, before it switches the
  header, that it has moved as many clusters as its preview showed.
- test/memory.stet holds growth's memory to 3 MB on a volume of 150,000 files that are
  wholly fragmented, and needs GNU time. test/largest.sh holds it to 8 MB at the format's limit,
  and is skipped on a host that can't make a sparse file of 3 TB.
- The size that an image is left with is tested where another size is chosen between runs, and where the
  image is cut short.
- The tests check that `put` and `remove` leave the right files, in the right order, with no cluster
  lost, and that `put` needs just the clusters that it should. No proof covers what a step changes in
  the table or the catalog, or that its journal fits. The plain reader checks generated and fragmented
  volumes, with growths in between, and the size that's named is grown to and tried.
- They check that a mirror leaves just the source's names and bytes, keeps every file outside NAME, and
  needs the clusters that it should. It's checked in the same way, and on volumes with just that many
  free, one fewer, or none.
- They check that a change happens wholly or not at all. Small and long ones get a failure and a torn
  power cut at each write. Small ones also get a kill, and a second fault at each write of the recovery.
  A put or a mirror into a sparse image gets a failure at each write, and a host that fills up. Pairs of
  commands are run at once.
- test/update.sh kills the real `put`, mirror and `remove`, and holds them to 3 MB of memory with a
  22 MB file and a folder of 50,000 names. test/memory.stet does the same for memory on its volume.
- The tests check that a move within the source loses nothing. `create`, `put` and a mirror get a rename
  before each of their file operations, and generated series of moves as they list.
- test/pipes.sh gives the real `list` readers that are slow, stop early or change the volume.
- `create`, `list`, `extract` and the refusal of damaged images are tested. A small volume is tried with
  each of its links leading to each of its clusters, and `extract` has to copy just what a plain reader
  does.

All of this takes the disk to honor a sync that succeeds, to keep the old bytes after one that fails,
and a torn write to spoil only its own 512-byte sectors. It also takes space that the host has set
aside to be as safe as space that's been written. The simulated disk of the tests does all that, and
no real failing disk has been tried.
