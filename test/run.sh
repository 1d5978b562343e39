#!/bin/sh
# Tries the built program, $PROGRAM, on a real disk. It runs in an empty folder.
set -eu

mkdir -p top/a
touch top/a/one top/two
test "$("$PROGRAM" top -n 1)" = "4  top/  (holds 1 folder and 2 files)"
