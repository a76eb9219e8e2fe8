#!/bin/sh
# Tries the built program, $PROGRAM, on real files. It runs in an empty folder.
set -eu

expect_site_intact() {
  rm -rf out
  "$PROGRAM" extract disk out
  diff -r site out
}

mkdir -p site/img site/drafts
seq 12000 > site/index.html
seq 500 > "site/img/café menu.svg"
echo odd > "site/$(printf 'not utf-8 \377')"
: > site/empty

"$PROGRAM" create disk --size 100K --cluster-size 512 --from site
expect_site_intact

truncate -s 1M disk
"$PROGRAM" preview disk > expected
echo 'done:      moved 5 clusters' >> expected
"$PROGRAM" grow disk > actual
diff expected actual
expect_site_intact

# A table that's damaged is left as it is.
printf '\377\377\377' | dd of=disk bs=1 seek=8252 conv=notrunc status=none
cp disk damaged
if "$PROGRAM" grow disk --size 2M 2> err; then exit 1; fi
grep -q 'the table links to a cluster' err
cmp disk damaged

ln -s index.html site/link
if "$PROGRAM" create linked --size 1M --from site 2> err; then exit 1; fi
grep -q 'neither a plain file nor a folder' err
test ! -e linked
