#!/bin/sh
# Gives the built program, $PROGRAM, a book of 500 chapters and one of 50 MB, and then races real
# hand corrections against its swaps.
set -eu

wait_for() {
  for _ in $(seq 1200); do
    if "$@"; then return; fi
    sleep 0.1
  done
  echo "still not true: $*"
  tail heard
  exit 1
}
tallied() { grep -qx '501 chapters, none out of date.' heard; }
start() {
  : > heard
  "$PROGRAM" --settle "$1" "$2" tr a-z A-Z >> heard &
  watcher=$!
}
stop() { kill $watcher; wait $watcher || true; }
trap 'kill $watcher 2> /dev/null || true' EXIT

for volume in $(seq 10); do
  mkdir -p "book/volume $volume"
  for chapter in $(seq 50); do echo "chapter $volume.$chapter" > "book/volume $volume/$chapter.txt"; done
done
yes 'the cell is the unit of life' | head -c 50000000 > book/whole.txt

start 100ms book
wait_for tallied
stop
tr a-z A-Z < book/whole.txt | cmp - book/whole.txt.brf
test "$(cat 'book/volume 7/31.txt.brf')" = 'CHAPTER 7.31'

# A restart has nothing to convert.
start 100ms book
wait_for tallied
stop
test "$(grep -c 'is ready' heard)" = 0

# Every chapter goes while the program is stopped.
rm book/whole.txt book/*/*.txt
start 100ms book
wait_for grep -qx 'No chapters found.' heard
stop
test "$(grep -c 'is gone. Its braille was removed.$' heard)" = 501
test -z "$(find book -name '*.brf')"

# The most corrections that are carried, in the largest chapter. Its lines are all alike, but for
# those that are corrected.
mkdir long
awk 'BEGIN { for (n = 1; n <= 1700000; n++) print (n % 1700 ? "the cell is the unit of life" : "line " n) }' > long/a.txt
start 100ms long
wait_for grep -qx '1 chapter, none out of date.' heard
sed -i 's/^LINE/MINE/' long/a.txt.brf
sed -i '1i new' long/a.txt
wait_for grep -qx 'New braille is in a.txt.to-check.brf, with 1,000 of 1,000 corrections.' heard
stop
{ echo NEW; cat long/a.txt.brf; } | cmp - long/a.txt.to-check.brf

# Each correction is saved a little later in a conversion than the one before.
mkdir race
for number in $(seq 60); do echo one > race/$number.txt; done
start 1ms race
wait_for grep -qx '60 chapters, none out of date.' heard
for number in $(seq 60); do
  echo two > race/$number.txt
  sleep "$(printf '0.%04d' $((number * 5)))"
  echo fixed >> race/$number.txt.brf
  sleep 0.05
done
stop
for number in $(seq 60); do grep -qx fixed race/$number.txt.brf; done
