#!/bin/sh
# Gives the built program, $PROGRAM, a converter that's killed, makes nothing or can't be started.
set -eu

# Waits up to twenty seconds for all that's been said since the last call to be just these lines.
hear() {
  printf '%s\n' "$@" >> expected
  for _ in $(seq 400); do
    if cmp -s expected heard; then return; fi
    sleep 0.05
  done
  diff expected heard
}
braille_ends() { printf '%s\n' ONE TWO SIX TEN "$1" | cmp - book/a.txt.brf; }
save_ending() { printf '%s\n' one two six ten "$1" > book/a.txt; }
set_converter() {
  printf '#!/bin/sh\n%s\n' "$1" > upper
  chmod +x upper
}
begin() {
  rm -rf book
  mkdir book
  : > heard
  : > expected
  save_ending end
  set_converter 'tr a-z A-Z'
  "$PROGRAM" book ./upper >> heard &
  watcher=$!
  hear 'fresh-braille is watching book.' 'a.txt is ready.' '1 chapter, none out of date.'
}
stop() { kill $watcher; wait $watcher || true; }
trap 'kill $watcher 2> /dev/null || true' EXIT

begin
set_converter 'echo HALF; kill -KILL $$'
save_ending fin
hear 'a.txt is out of date. The converter was ended by signal 9.'
braille_ends END
set_converter 'exit 0'
save_ending fin
hear 'a.txt is out of date. The converter made no braille.'
braille_ends END
set_converter 'tr a-z A-Z'
save_ending fin
hear 'a.txt is ready.'
braille_ends FIN
stop
hear 'Stopped. 1 chapter, none out of date.'

begin
mv upper elsewhere
save_ending fin
hear 'a.txt is out of date. The converter could not be started.'
braille_ends END
stop
hear 'a.txt is out of date.' 'Stopped. 1 chapter, 1 out of date.'
