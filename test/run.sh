#!/bin/sh
# Tests the built program, $PROGRAM, with real files, processes and signals, in an empty folder.
set -eu

# Waits up to twenty seconds for a test to pass.
wait_for() {
  for _ in $(seq 400); do
    if "$@"; then return; fi
    sleep 0.05
  done
  echo "still not true: $*"
  cat heard
  exit 1
}
holds() { [ "$(cat "$1" 2> /dev/null)" = "$2" ]; }
heard() { grep -qxF -- "$1" heard; }

mkdir book book/.git scratch
cat > book/convert <<'END'
#!/bin/sh
text=$(cat "$1")
echo "$text" >> runs
echo half > "$2"
case $text in
  fail) echo 'unknown symbol' >&2; exit 3 ;;
  hang) trap '' TERM; sleep 60 & echo $! > helper; wait ;;
  slow) while [ ! -e go ]; do sleep 0.05; done ;;
  careless) sleep 60 & exit 0 ;;
esac
tr a-z A-Z < "$1" > "$2"
END
chmod +x book/convert

status=0
timeout 20 "$PROGRAM" book book/nothing 2> heard || status=$?
test $status = 2
heard "Can't run the converter book/nothing."

echo one > book/a.txt
TMPDIR=$PWD/scratch "$PROGRAM" --settle 300ms --timeout 5s book book/convert '{in}' '{out}' > heard &
watcher=$!
trap 'kill $watcher 2> /dev/null || true' EXIT
wait_for heard 'a.txt is ready.'
holds book/a.txt.brf ONE

# Hidden folders, such as the program's own, don't use up Linux's watches.
watches() { cat /proc/$watcher/fdinfo/* 2> /dev/null | grep -c '^inotify'; }
test "$(watches)" = 1

# A linked folder is named and isn't watched. Other links pass in silence.
mkdir outside
echo bee > outside/b.txt
ln -s ../outside/b.txt book/file
ln -s ../nothing book/dangling
ln -s circle book/circle
ln -s ../outside book/vol2
wait_for heard 'The folder vol2 is a link. Links are not followed.'
test "$(grep -c 'is a link' heard)" = 1
test "$(watches)" = 1

# An edit that keeps the size and the timestamp.
touch -r book/a.txt stamp
echo two > book/a.txt
touch -r stamp book/a.txt
wait_for holds book/a.txt.brf TWO

# sed saves by renaming.
sed -i s/two/three/ book/a.txt
wait_for holds book/a.txt.brf THREE

# An edit during a conversion.
echo slow > book/a.txt
wait_for grep -q slow runs
echo fail > book/a.txt
touch go
wait_for heard 'The converter said: unknown symbol'
heard 'a.txt changed during conversion. Trying again.'
holds book/a.txt.brf THREE

# A converter that hangs is killed along with its helper, and so is a helper that it leaves behind.
echo hang > book/a.txt
wait_for heard 'a.txt is out of date. The converter ran out of time.'
test ! -e "/proc/$(cat helper)"
echo careless > book/a.txt
wait_for heard 'a.txt is out of date. The converter left work unfinished.'
holds book/a.txt.brf THREE

# Nothing so far was converted twice.
test "$(echo $(cat runs))" = 'one two three slow fail hang careless'

# A correction through a file that was opened before the chapter changed.
exec 3>> book/a.txt.brf
echo four > book/a.txt
wait_for heard 'a.txt is out of date. Its braille is open in another program.'
echo fixed >&3
exec 3>&-
wait_for heard 'To accept it, rename or delete a.txt.brf.'
mv book/a.txt.brf corrected
wait_for holds book/a.txt.brf FOUR
grep -qx fixed corrected

# A correction is carried into an offer, which is as private as the braille, and can be renamed to it.
printf 'left\nright\n' > book/b.txt
wait_for heard 'b.txt is ready.'
chmod 640 book/b.txt.brf
sed -i s/RIGHT/R/ book/b.txt.brf
sed -i s/left/up/ book/b.txt
wait_for heard 'New braille is in b.txt.to-check.brf, with 1 of 1 correction.'
holds book/b.txt.to-check.brf "$(printf 'UP\nR')"
test "$(stat -c %a book/b.txt.to-check.brf)" = 640
test "$(stat -c %a book/.fresh-braille/*/* | sort -u)" = 600
chmod 600 book/b.txt.brf
has_mode() { [ "$(stat -c %a "$1")" = "$2" ]; }
wait_for has_mode book/b.txt.to-check.brf 600
mv book/b.txt.to-check.brf book/b.txt.brf
wait_for heard 'b.txt is ready, with hand corrections.'

# A gone chapter's braille is removed, unless it has corrections.
rm book/b.txt
wait_for heard 'b.txt is gone.'
wait_for heard 'b.txt.brf has no chapter. It is kept, as it may hold hand corrections.'
holds book/b.txt.brf "$(printf 'UP\nR')"
echo sea > book/c.txt
wait_for heard 'c.txt is ready.'
mv book/c.txt dropped.txt
wait_for heard 'c.txt is gone. Its braille was removed.'
test ! -e book/c.txt.brf

# Awkward names.
for name in '-n $(x) ⠃.txt' "$(printf 'latin\351.txt')"; do
  echo odd > "book/$name"
  wait_for holds "book/$name.brf" ODD
done

# A signal during a conversion stops the converter and leaves no snapshot.
rm helper
echo hang > book/a.txt
wait_for test -s helper
kill -TERM $watcher
status=0
wait $watcher || status=$?
test $status = 143  # This is how the shell reports SIGTERM.
test ! -e "/proc/$(cat helper)"
test -z "$(ls -A scratch)"
heard 'a.txt is out of date.'
heard 'Stopped. 3 chapters, 1 out of date.'
holds book/a.txt.brf FOUR

# A converter may be a plain filter, and a report that's kept in the folder isn't a chapter.
mkdir other
echo cells > other/a.txt
touch other/report.txt
ln -f other/report.txt heard
"$PROGRAM" --settle 100ms other tr a-z A-Z > other/report.txt 2>&1 &
watcher=$!
wait_for heard '1 chapter, none out of date.'
holds other/a.txt.brf CELLS
test ! -e other/report.txt.brf

# Nor is it once it has been cleared, when it no longer begins with the greeting.
: > other/report.txt
wait_for grep -qa 'report.txt is skipped' heard

# An edit is found even if Linux dropped its event, and long before the minute's comparison.
kill -STOP $watcher
queue_size=$(cat /proc/sys/fs/inotify/max_queued_events)
for _ in $(seq $((queue_size / 2 + 1))); do : > other/noise1; : > other/noise2; done
echo unseen > other/a.txt
kill -CONT $watcher
wait_for holds other/a.txt.brf UNSEEN

# Events that come without a pause don't hold up a chapter.
timeout 30 dd if=/dev/zero of=other/noise1 bs=1 &
noise=$!
trap 'kill $watcher $noise 2> /dev/null || true' EXIT
echo loud > other/a.txt
wait_for holds other/a.txt.brf LOUD
kill $noise

# The program ends if its folder goes.
mv other moved
wait_for heard "Can't watch other: no such file or folder."
