# volgrow

Enlarges a cluster-chain volume in place. The allocation table at the front grows, with wider entries
if it needs them, and only the clusters that it displaces are moved. A volume lives in an image file,
which simulates its disk. FORMAT.md gives the format, which is not Microsoft's FAT.

Build it with `stet build -o tmp/volgrow`, and put that on your PATH. Then, in an empty folder:

    $ mkdir site && seq 150000 > site/orders.txt
    $ volgrow create disk.img --size 1M --cluster-size 512 --from site
    $ volgrow preview disk.img --size 16M
    volume:    2,026 clusters of 512 bytes, with 12-bit entries
    evacuate:  moves 122 clusters and writes 132,888 bytes, for 32,624 clusters with 16-bit entries
    renumber:  moves 122 clusters and writes 132,648 bytes, for 32,624 clusters with 16-bit entries
    plan:      renumber, moving 122 clusters
    $ volgrow grow disk.img --size 16M | tail -1
    done:      moved 122 clusters
    $ volgrow list disk.img
    32,624 clusters of 512 bytes, with 16-bit entries
          938895  orders.txt
    1,835 clusters in use
    $ volgrow extract disk.img copy && diff -r site copy

If the image has been made larger already, leave out `--size`. If `grow` is interrupted, run it again.
A command exits with 1 if it fails, and with 2 if its arguments are wrong.

## How it works
- **Evacuating** retires the displaced clusters' numbers. All the others keep theirs, so little else
  is rewritten. It tends to win when the table grows a little.
- **Renumbering** starts the numbers again after the new table. Every link may change, but the table
  has no dead entries, so it displaces less. It tends to win when the table grows a lot.

`grow` takes the plan that writes fewer bytes. It copies the displaced clusters into the added space,
and saves the changes to the table and the catalog there as a journal. Then it switches the header,
and replays the journal. Start reading at src/plan.stet and src/growth.stet.

A 2 GB volume of 200,000 files in 512-byte clusters grew to 4 GB in 0.3 s, and on to 200 GB in 4 s.
Growing took about 1.2 MB of memory at every size, up to the format's limit of 4 billion clusters.

## What's proved
- Entries widen exactly when the new cluster count is too large for the old width.
- A plan fits on its disk, and gives each cluster a place of its own. That's its old place, unless
  the new table covers it. Then it's clear of the old volume, the new table and the journal's space.
- Evacuating keeps the number of each cluster that stays.
- Of the plans that were found possible, none has a lower estimated cost than the chosen one.
- Moving the clusters and saving the journal never overwrite or cut off the old table or clusters.
- A journal is replayed only after a header that names it has been written, and can't overwrite a
  header or itself.
- A table entry reads back as it was stored, and changes no other. A header's fields read back too.
- `preview` only reads and locks. The compiler checks this one.

## What's only tested
- That the bytes written follow the plan, so that every file keeps its name and contents. Both plans
  are checked against a separate, plain reader of the format, on generated and fragmented volumes.
- That growth resumes. A small growth gets a kill, a failure and a torn power cut at each of its
  writes, and a second cut as it resumes. test/kill.sh kills the real program.
- That the preview's count of moves, and of bytes, is what's written. The count of moves is also
  checked on every run, before the header is switched.
- That a volume gets as many clusters as its disk has room for, and that memory stays small.
- `create`, `list`, `extract`, and the refusal of damaged images.

All of this takes the disk to honor a sync, and a torn write to spoil only its own 512-byte sectors.
