#!/bin/sh
# Saves a correction through a file that was open while the built program, $PROGRAM, replaced it.
# strace refuses the lease by which Linux says whether the braille is open, as a network disk does.
set -eu

if ! strace -o /dev/null true 2> /dev/null; then
  echo 'strace is missing, or may not trace' > "$SKIP_FILE"
  exit 0
fi

wait_for() {
  for _ in $(seq 600); do
    if "$@"; then return; fi
    sleep 0.05
  done
  echo "still not true: $*"
  cat heard
  exit 1
}
was_ready() { [ "$(grep -cx 'a.txt is ready.' heard)" = "$1" ]; }

mkdir book
echo one > book/a.txt
: > heard
book=$(pwd -P)/book
aside=.fresh-braille-$(printf a.txt.brf | sha256sum | cut -d ' ' -f 1).aside
strace -f -o trace -P "$book/a.txt.brf" -P "$book/$aside" \
  -e trace=fcntl -e inject=fcntl:error=EINVAL \
  sh -c 'echo $$ > pid; exec "$PROGRAM" --settle 100ms book tr a-z A-Z' >> heard &
trap 'kill $(cat pid) 2> /dev/null || true; wait' EXIT
wait_for was_ready 1

exec 3<> book/a.txt.brf
echo two > book/a.txt
wait_for was_ready 2
echo six > book/a.txt
wait_for was_ready 3
echo 'by hand' >&3
exec 3>&-

kill "$(cat pid)"
wait_for grep -qx 'Stopped. 1 chapter, none out of date.' heard
grep -qx 'A hand correction of a.txt.brf is kept as a.txt.corrected-1.brf.' heard
test "$(cat book/a.txt.corrected-1.brf)" = 'by hand'
test "$(cat book/a.txt.brf)" = SIX
test "$(cat book/.*.retained)" = TWO
