#!/bin/sh
# Widens a nearly full volume from 16 bits to 32, with a kill in each stage, and then a series of them.
set -eu

mkdir site
seq 3800000 > site/orders.txt
for page in $(seq 500); do seq "$page" > "site/page-$page.html"; done

"$PROGRAM" create original --size 32M --cluster-size 512 --from site
"$PROGRAM" preview original --size 3G > preview
grep -q '^volume: .* 16-bit' preview
moves=$(sed -n 's/^plan: .* moving \(.*\) clusters$/\1/p' preview)

# Sets $stage from the header's fields at 36 and 48 (FORMAT.md).
read_stage() {
  set -- $(od -An -tu4 -j36 -N16 disk)
  case "$1 $4" in
    '0 0') stage=settled ;;
    '1 0') stage=moving ;;
    '1 '*) stage=partly_moved ;;
    *) stage=patching ;;
  esac
}

# Watches a growth, and kills it in this stage. It may get past before the kill lands, so this starts
# again until the image shows that it didn't.
kill_while() {
  for attempt in $(seq 200); do
    cp original disk
    "$PROGRAM" grow disk --size 3G > log &
    until read_stage; [ "$stage" = "$1" ] || ! kill -0 $! 2> /dev/null; do :; done

    kill -KILL $! 2> /dev/null || true
    code=0
    wait $! || code=$?
    test "$code" = 0 || test "$code" = 137
    read_stage
    if [ "$code" = 137 ] && [ "$stage" = "$1" ]; then return; fi
  done

  echo "no kill landed while it was $1, in $attempt tries" >&2
  exit 1
}

expect_site_intact() {
  rm -rf out
  "$PROGRAM" extract disk out
  diff -r site out
}

expect_grown() {
  "$PROGRAM" list disk > listing
  grep -q '^6,242,669 clusters .* 32-bit' listing
  expect_site_intact
}

# It remembers its size, and counts each cluster once.
expect_resumed() {
  "$PROGRAM" grow disk > log
  grep -q "^plan: .*$1\$" log
  grep -qx "done:      moved $moves clusters" log
  expect_grown
}

kill_while moving
expect_site_intact
expect_resumed "moving $moves clusters"

kill_while partly_moved
expect_site_intact
expect_resumed "of which an interrupted run has moved 32,768"

kill_while patching
if "$PROGRAM" list disk 2> err; then exit 1; fi
grep -q 'run grow again' err
expect_resumed "finish the interrupted growth, which has moved $moves clusters"

# Each of these runs is killed a little later than the last.
cp original disk
for delay in $(LC_ALL=C seq 0.002 0.002 0.2) 600; do
  code=0
  timeout --foreground --preserve-status -s KILL "$delay" "$PROGRAM" grow disk --size 3G >> log || code=$?
  if [ "$code" = 0 ]; then break; fi
  test "$code" = 137
done

expect_grown
