#!/bin/sh
# Saves a correction while the built program, $PROGRAM, is moving the old braille aside on a disk
# like NFS. strace refuses the renames that NFS lacks, and holds each link and rename for a moment.
set -eu

if ! strace -o /dev/null true 2> /dev/null; then
  echo 'strace is missing, or may not trace' > "$SKIP_FILE"
  exit 0
fi

wait_for() {
  for _ in $(seq 3000); do
    if "$@"; then return; fi
    sleep 0.01
  done
  echo "still not true: $*"
  cat heard
  exit 1
}
inode() { stat -c %i "$@" 2> /dev/null; }
has_moved_aside() {
  [ "$(inode book/.*.aside)" = "$old" ] || grep -qsx TWO book/a.txt.brf
}

mkdir book
echo one > book/a.txt
: > heard
strace -f -o trace -e trace=renameat2,renameat,linkat -e inject=renameat2:error=EINVAL \
  -e inject=linkat,renameat:delay_exit=300000 \
  sh -c 'echo $$ > pid; exec "$PROGRAM" --settle 100ms book tr a-z A-Z' >> heard &
trap 'kill $(cat pid); wait' EXIT
wait_for grep -qx '1 chapter, none out of date.' heard

old=$(inode book/a.txt.brf)
echo two > book/a.txt
wait_for has_moved_aside
echo 'by hand' > correction
mv correction book/a.txt.brf
wait_for grep -q 'hand' heard
test "$(cat book/a.txt.brf)" = 'by hand'
grep -q 'RENAME_EXCHANGE.*INJECTED' trace
