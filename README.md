# volgrow

Enlarges a cluster-chain volume in place. The allocation table at the front grows, with wider entries
if it needs them, and only the clusters that it displaces are moved. A volume lives in an image file,
which simulates its disk. FORMAT.md gives the format, which is not Microsoft's FAT.

Build it with `stet build -o tmp/volgrow`, and put that on your PATH. Then, in an empty folder:

    $ mkdir site && seq 150000 > site/orders.txt
    $ volgrow create disk.img --size 1M --cluster-size 512 --from site
    $ volgrow preview disk.img --size 16M
    volume:    2,026 clusters of 512 bytes, with 12-bit entries
    evacuate:  moves 122 clusters and writes 132,888 bytes, for 32,624 clusters with 16-bit entries
    renumber:  moves 122 clusters and writes 132,648 bytes, for 32,624 clusters with 16-bit entries
    plan:      renumber, moving 122 clusters
    $ volgrow grow disk.img --size 16M | tail -1
    done:      moved 122 clusters
    $ volgrow list disk.img
    32,624 clusters of 512 bytes, with 16-bit entries
          938895  orders.txt
    1,835 clusters in use
    $ volgrow extract disk.img copy && diff -r site copy

If the image has been made larger already, leave out `--size`. If `grow` is interrupted, run it again.
A command exits with 1 if it fails, and with 2 if its arguments are wrong.

## How it works
- **Evacuating** retires the displaced clusters' numbers. All the others keep theirs, so little else
  is rewritten. It tends to win when the table grows a little.
- **Renumbering** starts the numbers again after the new table. Every link may change, but the table
  has no dead entries, so it displaces less. It tends to win when the table grows a lot.

`grow` takes the plan that writes fewer bytes. It copies the displaced clusters into the added space,
and saves the changes to the table and the catalog there as a journal. Then it switches the header,
and replays the journal. Start reading at src/plan.stet and src/growth.stet.

A 2 GB volume of 200,000 files in 512-byte clusters grew to 4 GB in 0.3 s, and on to 200 GB in 4 s.
Growing took about 1.2 MB of memory at every size, up to the format's limit of 4 billion clusters.

## Limits
- `grow` refuses a size whose added space has no room for its journal, even if a smaller one works. A
  nearly full 32M volume of 512-byte clusters can grow to 32904K or 33200K, but not 33100K.
- The journal has one copy. If that's damaged while an interrupted command waits to replay it, no
  command can read the volume again.
- Files have no checksums, so damage to their bytes or names goes unnoticed, as does a swap of two
  links that leaves every chain the right length.
- Growth leaves an image sparse, even one that was preallocated, since it erases the added space by
  cutting the image and extending it. So the disk has to be a file, and not a device.

## What's proved
Of a plan:
- Entries widen exactly when the new cluster count is too large for the old width.
- A plan fits on its disk, and gives each cluster a place of its own. That's its old place, unless
  the new table covers it. Then it's clear of the old volume, the new table and the journal's space.
- Renumbering has a plan whenever a larger volume fits, and gets as many clusters as any that fits
  without shrinking the table. Evacuating keeps the number of each cluster that stays. It has a plan
  whenever the disk can be filled by retiring a number for each cluster that the table gains, and
  gets as many clusters as that allows. Either may still be refused for want of room for its journal.
- Of the plans whose journals were found to fit, the one with the lower estimated cost is chosen,
  and the header is switched to that plan's layout and catalog.
- The preview's count of moves is the number of clusters in use that the new table covers.

Of what's written, each step by itself:
- Growth copies the bytes of each displaced cluster in use to its planned place, and copies no other.
  A resumed run starts where it finds that the last one got to, and counts those before as moved.
- Each table page that's patched holds just the planned links. A page is only passed over if the old
  table has those already, or if it's all free and lies past the old volume.
- Each patch to the catalog relinks its records' first clusters, changes no other byte, and goes
  where its cluster ends up. A cluster is only passed over if none of that changes it.
- A patch is encoded in the journal as FORMAT.md says. Replay makes all of a journal's patches in
  order, and only after a header that names it has been written. It can't overwrite a header or the
  journal, and the journal is only forgotten once it has been replayed.
- Moving the clusters and saving the journal never overwrite or cut off the old table or clusters.
  Nor does calling a growth off cut into them.
- A table entry reads back as it was stored, and changes no other. A header decodes as it was encoded,
  and is written to both of its places.
- `preview` only reads and locks. The compiler checks this one.

The claims about an image's contents suppose that nobody else changes it while it's being read.

## What's only tested
- That the steps add up, so that every file keeps its name and bytes. No proof covers passing the
  patches to the journal, writing it out, or zeroing the added space. Both plans are checked against a
  separate, plain reader of the format, on generated and fragmented volumes, with folders and with
  names up to the longest allowed.
- That growth resumes, including the order of its syncs, and which earlier copies it trusts.
  - A small growth gets a kill, a failure and a torn power cut at each of its writes, and a second
    cut as it resumes.
  - Larger ones get a torn power cut at each write, and all but the largest get a failure too. They
    cover both plans, retired numbers, a table of several pages, and a journal and a run of moves
    that are larger than a buffer.
  - Sparse images get a failure at each write and sync, and a host that fills up.
  - test/kill.sh kills the real program before and after it records some moves, and as it patches.
- That the estimated cost is the number of bytes written, and that a plan is only refused when
  the added space is less than its journal might take. Each run also checks, before it switches the
  header, that it has moved as many clusters as its preview showed.
- That memory stays small. test/memory.stet holds it to 3 MB on a volume of 150,000 files that are
  wholly fragmented, and needs GNU time. test/largest.sh holds it to 8 MB at the format's limit,
  and is skipped on a host that can't make a sparse file of 3 TB.
- The size that an image is left with, when another is chosen or it's cut short between runs.
- `create`, `list`, `extract`, and the refusal of damaged images. A small volume is tried with each of
  its links leading to each of its clusters.

All of this takes the disk to honor a sync that succeeds, to keep the old bytes after one that fails,
and a torn write to spoil only its own 512-byte sectors. It also takes space that the host has set
aside to be as safe as space that's been written. The simulated disk of the tests does all that, and
no real failing disk has been tried.
