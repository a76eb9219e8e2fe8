#!/bin/sh
# Puts, mirrors and removes real files, with kills along the way, and checks the memory that it takes.
# It needs GNU time. The folder `site` is kept as the volume should be.
set -eu

expect_site() {
  rm -rf out
  "$PROGRAM" extract disk out
  diff -r "$1" out

  rm -f fresh
  "$PROGRAM" create fresh --size 80M --cluster-size 512 --from "$1"
  test "$("$PROGRAM" list disk | tail -1)" = "$("$PROGRAM" list fresh | tail -1)"
}

expect_refusal() {
  words=$1
  shift
  cp disk before
  code=0
  "$PROGRAM" "$@" 2> err || code=$?
  test "$code" = 1
  grep -q -e "$words" err
  cmp disk before
}

in_little_memory() {
  env time -f %M -o peak_kb "$PROGRAM" "$@" > log
  test "$(cat peak_kb)" -lt 3072
}

odd=$(printf 'not utf-8 \377')
mkdir -p site/img new
seq 500 > site/index.html
echo odd > "new/$odd"
"$PROGRAM" create disk --size 20K --cluster-size 512 --from site

"$PROGRAM" put disk "new/$odd" > log
"$PROGRAM" put disk new --as "img/$odd" > log
"$PROGRAM" remove disk "$odd" > log
cp -r new "site/img/$odd"
expect_site site

# A part's limit counts the bytes that the host will see.
longest=$(printf '\377%.0s' $(seq 255))
"$PROGRAM" put disk "new/$odd" --as "$longest" > log
"$PROGRAM" remove disk "$longest" > log

mkfifo new/pipe
ln -s site/index.html link
for source in new new/pipe link /dev/null; do
  expect_refusal 'neither a plain file nor a folder' put disk "$source"
done

rm new/pipe
ln disk new/alias
expect_refusal 'the source is the image' put disk new
rm new/alias

seq 3000000 > new/orders.txt
expect_refusal 'lacks 44,689 clusters' put disk new/orders.txt
"$PROGRAM" grow disk --size "$(sed 's/.* --size //' err)" > log
in_little_memory put disk new/orders.txt
cp new/orders.txt site
expect_site site

# Each run is killed a little later than the last, from the same image, until one finishes. Readers
# see the old files or the new, or else refuse until grow has finished the change.
kill_repeatedly() {
  cp disk original
  delay=1
  while :; do
    cp original disk
    code=0
    timeout --foreground --preserve-status -s KILL "${delay}e-3" "$PROGRAM" "$@" > log || code=$?
    if [ "$code" = 0 ]; then break; fi
    test "$code" = 137
    if "$PROGRAM" list disk > listing 2> err; then
      if grep -q '^ *22888896  orders.txt' listing; then expect_site site; else expect_site changed; fi
    else
      grep -q 'run put, remove or grow' err
      "$PROGRAM" grow disk > log
      expect_site changed
    fi

    delay=$((delay * 3 / 2 + 1))
  done

  expect_site changed
  cp original disk
}

"$PROGRAM" grow disk --size 80M > log
cp -r site changed
seq 2 3000000 > changed/orders.txt
kill_repeatedly put disk changed/orders.txt
rm changed/orders.txt
kill_repeatedly remove disk orders.txt
seq 2 3000000 > changed/sales.txt
kill_repeatedly put disk changed --mirror

# A record for each of these would take more memory than is allowed.
mkdir pages
(cd pages && for page in $(seq 50000); do : > "a-page-with-quite-a-long-name-$page.html"; done)
"$PROGRAM" put disk pages --as pages > log
in_little_memory put disk site/index.html
in_little_memory remove disk pages
grep -qx 'files:     0 added, 0 replaced, 50,000 removed' log
expect_site site

# The volume has too few free clusters for a second copy of the orders, and needs none.
"$PROGRAM" put disk pages --as pages > log
"$PROGRAM" put disk changed --as old > log
"$PROGRAM" put disk site/orders.txt --as old/orders.txt > log
expect_refusal 'the volume lacks' put disk site
in_little_memory put disk site --mirror
grep -qx 'files:     0 added, 3 replaced, 50,004 removed' log
expect_site site

# Two thirds of this volume are images. A page is shortened, and then another as ten are deleted.
mkdir shop
for image in $(seq 200); do seq "$image" 99999 | head -c 200000 > "shop/$image.jpg"; done
for page in $(seq 400); do seq "$page" 99999 | head -c 9000 > "shop/$page.html"; done
rm disk
"$PROGRAM" create disk --size 60M --from shop
truncate -s 100 shop/1.html
"$PROGRAM" put disk shop --mirror > log
grep -qx 'files:     0 added, 600 replaced, 0 removed' log
truncate -s 100 shop/2.html
rm shop/39?.html
"$PROGRAM" put disk shop --mirror > log
grep -qx 'files:     0 added, 590 replaced, 10 removed' log
rm -rf out
"$PROGRAM" extract disk out
diff -r shop out
