#!/bin/sh
# Tries the built program, $PROGRAM, on a real disk. It runs in an empty folder.
set -eu

fail() {
  echo "$1"
  cat out
  exit 1
}

expect_text() {
  grep -qF -- "$1" out || fail "expected: $1"
}

# Checks the outline of a folder against its budget, and its counts against what find sees.
outline() {
  "$PROGRAM" "$1" -n "$2" > out
  [ "$(wc -l < out)" -le "$2" ] || fail "over $2 lines"
  total=$(tr -d , < out | awk '{ total += $1 } END { print total }')
  [ "$total" = "$(find "$1" -printf . 2> /dev/null | wc -c)" ] || fail "the counts add up to $total"
}

mkdir -p top/frames top/a top/b
for number in $(seq -w 1 30); do
  mkdir "top/run$number"
  touch "top/frames/f$number.png" "top/run$number/log"
done
rm top/frames/f17.png top/run08/log
ln -s .. top/a/up
ln -s "$(pwd -P)/top/b" top/a/to_b
ln -s ../a top/b/to_a
ln -s nowhere top/broken
mkfifo top/pipe
touch "top/$(printf 'two\nlines\033[2J\377')"

for budget in 1 2 3 5 8 13 100; do outline top "$budget"; done
expect_text 'in all: 3 loops,'
expect_text 'f{01..16,18..30}.png  [! gap: skips 17]'
expect_text 'run{01..07,09..30}/ ×29'
expect_text 'run08/  [! odd one out beside 29 like run01/: lacks log]'
expect_text 'broken  [! broken link]'
expect_text 'pipe  [! special file]'
expect_text 'two\x0alines\x1b[2J\xff'

# Nothing is locked to root here, so test/locked.py covers that.
mkdir -m 0 top/locked
if ! ls top/locked > /dev/null 2>&1; then
  outline top 100
  expect_text 'locked/  [! locked folder]'
fi
rmdir top/locked

(cd top && "$PROGRAM" -n 1) > out
expect_text '  ./  '

for arguments in missing top/pipe top/frames/f01.png 'top -n 0'; do
  code=0
  "$PROGRAM" $arguments > out 2>&1 || code=$?
  [ "$code" = 2 ] || fail "$arguments: exited with $code"
done

code=0
"$PROGRAM" top > /dev/full 2> out || code=$?
[ "$code" = 3 ] || fail "lost output: exited with $code"

mkdir -p disk/work
ln -s disk data
ln -s "$(pwd -P)/data/work" disk/work/back
outline "$(pwd -P)/data/" 100
expect_text 'back  [! loop]'
