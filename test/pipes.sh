#!/bin/sh
# Tries `list` with readers that are slow, stop early or change the volume. Its listing is larger than
# a pipe.
set -eu

mkdir -p site/old
echo home > site/index.html
for page in $(seq 400); do echo "$page" > "site/old/$(printf '%0250d' "$page")"; done
"$PROGRAM" create disk --size 16M --from site
"$PROGRAM" list disk > expected
test "$(wc -c < expected)" -gt 100000

# The reader takes one line, and leaves the rest until a put is over. It's as if there had been none.
"$PROGRAM" list disk | {
  read -r first
  timeout 20 "$PROGRAM" put disk site/index.html --as new.html > log
  sleep 3
  echo "$first"
  cat
} > actual
cmp expected actual

# A reader that stops early ends it quietly, and output that's lost is a failure.
{ "$PROGRAM" list disk 2> err || echo $? > code; } | head -1 > first
test "$(cat code)" = 141
test ! -s err
"$PROGRAM" list disk > /dev/full 2> err || echo $? > code
test "$(cat code)" = 101

"$PROGRAM" list disk | while read -r _ name; do
  case $name in old/*) timeout 20 "$PROGRAM" remove disk "$name" > log;; esac
done
"$PROGRAM" extract disk out
test "$(ls out/old | wc -l)" = 0
cmp site/index.html out/index.html
