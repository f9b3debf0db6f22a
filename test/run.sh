#!/bin/sh
# Tests the built program, $PROGRAM, with a real converter. It runs in an empty folder.
set -eu

mkdir book
echo cells > book/a.txt
"$PROGRAM" book tr a-z A-Z
test "$(cat book/a.txt.brf)" = CELLS
