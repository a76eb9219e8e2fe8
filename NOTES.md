# Notes

## Open questions
- **Which format is the volume in?** SPEC.md names none, so it's the program's own (FORMAT.md). It
  isn't Microsoft's FAT, where the cluster after the table is always number 2, so that the front
  could never be evacuated without renumbering the rest.
- **What are the two plans?** Both move just the clusters in use that the table grows over.
  *Evacuating* retires the front clusters' numbers, so every other cluster keeps its own, but the
  table carries a dead entry for each retired number. *Renumbering* numbers the clusters afresh from
  the new table's end, so the table is as small as can be, but every link may change.
- **What is "cheaper"?** Fewer bytes written to the disk. In a tie, the plan that gives more
  clusters wins, and then evacuating.

## Rules that must always hold
1. Every file keeps its name and its exact bytes.
2. That is so wherever growth is interrupted, and growing again finishes the job.
3. Entries widen only when the new cluster count requires it.
4. As many clusters are moved as the preview showed, and a preview changes nothing.
5. Only data that the larger table displaces is moved.
6. The cheaper plan is the one that's carried out.
7. Growing needs only a few buffers, however large the volume is.
