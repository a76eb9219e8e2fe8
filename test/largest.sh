#!/bin/sh
# Grows a volume to the most clusters that the format allows, in a sparse image, and checks its memory.
set -eu

if ! truncate -s 3T probe || ! env time -o peak_kb true; then
  echo 'this needs a sparse file of 3 TB, and GNU time' > "$SKIP_FILE"
  exit 0
fi

mkdir site
seq 3000000 > site/orders.txt
"$PROGRAM" create disk --size 24M --cluster-size 512 --from site
env time -f %M -o peak_kb "$PROGRAM" grow disk --size 3T > log
grep -q 'for 4,294,967,294 clusters' log
grep -qx 'plan:      renumber, moving 44,706 clusters' log
grep -qx 'done:      moved 44,706 clusters' log

# The table alone is 16 GB, and 22 MB of clusters were moved.
test "$(cat peak_kb)" -lt 8192

"$PROGRAM" extract disk out
diff -r site out
