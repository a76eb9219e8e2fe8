#!/bin/sh
# Widens a nearly full volume from 16 bits to 32, killing each run a little later than the last.
set -eu

mkdir site
seq 3800000 > site/orders.txt
for page in $(seq 500); do seq "$page" > "site/page-$page.html"; done

"$PROGRAM" create disk --size 32M --cluster-size 512 --from site
"$PROGRAM" preview disk --size 3G > preview
grep -q '^volume: .* 16-bit' preview

for delay in $(LC_ALL=C seq 0.002 0.002 0.2) 600; do
  code=0
  timeout --foreground --preserve-status -s KILL "$delay" "$PROGRAM" grow disk --size 3G >> log || code=$?
  if [ "$code" = 0 ]; then break; fi
  test "$code" = 137
done

"$PROGRAM" list disk > listing
grep -q '^6,242,669 clusters .* 32-bit' listing
"$PROGRAM" extract disk out
diff -r site out
