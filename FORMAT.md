# The volume's format

An image is a file that stands for a disk. Numbers are unsigned and little-endian.

    0        4096     8192
    | header | backup | table | clusters | the rest of the disk |

## The header
It takes 512 bytes. The backup is read only if the first copy isn't valid.

| Offset | Bytes | Field |
|-:|-:|-|
| 0 | 8 | `CHAINVOL` |
| 8 | 4 | The size of a cluster: a power of two from 512 to 65536 |
| 12 | 4 | The size of the table, in clusters |
| 16 | 4 | How many numbers are retired |
| 20 | 4 | How many clusters there are |
| 24 | 4 | The catalog's first cluster |
| 28 | 8 | The catalog's size in bytes |
| 36 | 4 | What's unfinished: 1 for a growth that's moving, 2 for one that's patching, 3 for an update, 4 for an update that's a mirror, or else 0. Fields that don't apply are 0 |
| 40 | 8 | The size of the disk that it's growing to fill |
| 48 | 8 | How many clusters it has moved |
| 56 | 8 | When patching or updating, the journal's offset |
| 64 | 8 | When patching or updating, the journal's size |
| 72 | 4 | When patching or updating, the journal's CRC-32 |
| 76 | 1 | The repair bit, 0 or 1 |
| 80 | 60 | When updating, the cursor |
| 140 | 8 | When mirroring, the offset in the old catalog at which records were appended |
| 148 | 4 | When mirroring, 1 if it covers one folder, or 0 for the whole volume |
| 152 | 4 + 8 | The place of that folder's record: a cluster, and an offset from the catalog's start. A new folder's is among the appended ones |
| 508 | 4 | The CRC-32 of the bytes before it |

The copies are written one at a time, with a sync after each. The backup goes first, and takes the
first copy's repair bit. But if the first copy isn't valid, or the two have different repair bits,
the first copy goes first, and both take the opposite of the backup's bit.

## The table
The table has an entry for each number from 2 up. The lowest numbers may be retired, so the cluster
that follows the table has the number 2 + retired. An entry is 0 for a free cluster, 1 for the last
of a chain, and otherwise the number of the next. An entry that has no cluster is 0.

Entries are packed lowest bit first. Their width follows from the count of clusters:

| Clusters | Bits |
|-:|-:|
| up to 254 | 8 |
| up to 4,094 | 12 |
| up to 65,534 | 16 |
| up to 4,294,967,294 | 32 |

## The catalog
The catalog is a chain with a record for each file and folder. An empty chain's first cluster is 1.
No two records have the same name, and a folder's record comes before those of what's in it.

| Offset | Bytes | Field |
|-:|-:|-|
| 0 | 4 | The first cluster of its contents |
| 4 | 2 | 0 for a file, or 1 for a folder |
| 6 | 2 | The size of its name |
| 8 | 8 | The size of its contents |
| 16 | | Its name, which is a path such as `img/logo.png`, padded with zeros to a multiple of 16 bytes |

## The journal
While a growth is moving, the header describes the old volume, which can be read as usual. While it's
patching, the header describes the new one, which can't be read until the journal has been replayed.
The journal lies in free clusters, and is a series of patches:

| Offset | Bytes | Field |
|-:|-:|-|
| 0 | 8 | Where on the disk to write |
| 8 | 4 | How many bytes to write, which is at most 262,144 |
| 12 | 4 | How many of them follow. The rest are zeros |
| 16 | | Those bytes |

## Updates
An update is a `put` or a `remove`. It changes the table and the catalog in steps, each of which
rewrites up to six sectors of 512 bytes. A step's journal lies in the 3,584 bytes after one copy of the
header, and the next step's after the other, so no free cluster is needed. The journal is written,
then a header that names it, and then it's replayed.

The first such header commits the update. From then on, the header has the catalog that the update
will leave, and the volume can't be read until it's finished. The cursor says where to go on once the
journal has been replayed. A phase ignores the fields that it doesn't use, whatever they hold:

| Offset | Bytes | Field |
|-:|-:|-|
| 80 | 4 | The phase |
| 84 | 4 + 8 | The old catalog's first cluster, and its size |
| 96 | 4 + 8 | The next cluster of the chain that's being linked or freed, and how many bytes are left |
| 108 | 4 + 8 | How far the phase has read in its catalog: a cluster, and an offset from the catalog's start |
| 120 | 4 + 8 | Another such place |
| 132 | 8 | How many bytes are left of the record that's being moved |

Before its first step, a `put` writes the new catalog, and then its files in the catalog's order, into
the lowest free clusters. It goes through phases 0, 1, 2 and 5, and a `remove` through 3, 4 and 5.

A mirror that removes nothing is a plain `put`, if there's room for one. Any other appends a record for
each of the source's names to the old catalog: first the new names, and then the others in the catalog's
order. They fill its last cluster and then the lowest free ones, and the files follow in the same order.
A file whose bytes are unchanged isn't copied, and its record has the old contents. Its first step
writes those that share a sector with the old records, and links the last cluster to the next. The
cursor's old catalog includes them all. It goes through phases 0, 1, 2, 4 and 5, with these differences:
- Phase 0 links the clusters that the old catalog gained, and phase 1 reads the old catalog. In both,
  the other place has only an offset, which is where the records of the new names end.
- Phase 2 reads the records from before the append, and the other place starts at that offset. Where
  their names match, it copies the appended record's first 16 bytes over the old one's, and frees the
  old contents if they differ. It removes any other record in the place mirrored, as phase 3 would.
- Phase 4 stops after the new names.

| Phase | What it does | The other place |
|-:|-|-|
| 0 | Links each of the new catalog's clusters to the next free one | |
| 1 | Does the same for each file in the new catalog whose first cluster is free | |
| 2 | Frees each file in the old catalog whose first cluster differs in the new | The same record in the new catalog |
| 3 | Frees what's removed, and marks its records with a first cluster of 0 | The record that was named |
| 4 | Moves the other records down over those, and ends the catalog's chain | Where they're moved to |
| 5 | Frees the old catalog's clusters, apart from any that the new one has | |
| 6 | Nothing is left to do | |
