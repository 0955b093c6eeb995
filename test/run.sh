#!/bin/sh
# Runs the built program, $PROGRAM, on a real disk. It starts in an empty folder.
set -eu

# Runs the program, saves what it prints in the files out and err, and checks its exit code.
expect_exit() {
  expected_code=$1
  shift
  code=0
  "$PROGRAM" "$@" > out 2> err || code=$?
  [ "$code" = "$expected_code" ] || { echo "$*: exit code $code: $(cat err)"; exit 1; }
}

expect_text() {
  grep -qF -- "$2" "$1" || { echo "expected '$2' in $1, but got: $(cat "$1")"; exit 1; }
}

expect_exit 0 log add "Reef 2" pH=8.20 --time 2027-01-06T08:30:00Z
second_at=$(($(wc -c < log)))
expect_exit 0 log add pond pH=7 --time 2027-01-06T09:00:00Z
expect_text out 'synced reading 2'

# A half-written last record is trimmed.
head -c $((second_at + 30)) log > cut_short
expect_exit 0 cut_short add pond pH=7 --time 2027-01-06T09:00:00Z
expect_text err "trimming a half-written end of 30 bytes at byte $second_at"
cmp log cut_short
expect_exit 0 cut_short list
printf '2027-01-06T08:30:00Z\tReef 2\tpH=8.20\n2027-01-06T09:00:00Z\tpond\tpH=7\n' | diff - out

# A reading stays in the log even if its confirmation can't be printed.
if [ -c /dev/full ]; then
  code=0
  "$PROGRAM" cut_short add pond pH=7 > /dev/full 2> err || code=$?
  [ "$code" = 101 ] || { echo "lost output: exit code $code"; exit 1; }
  expect_exit 0 cut_short check
  expect_text out 'ok: 3 readings'
fi

# A decayed last reading stays if standard error is closed or full, but not if it's thrown away.
expect_no_trim() {
  code=0
  "$PROGRAM" decayed add reef pH=7 > out || code=$?
  [ "$code" = 3 ] && [ ! -s out ] || { echo "lost warning: exit code $code: $(cat out)"; exit 1; }
  cmp decayed before
}

LC_ALL=C sed 's/"7"/"6"/' log > decayed
cp decayed before
expect_no_trim 2>&-
if [ -c /dev/full ]; then expect_no_trim 2> /dev/full; fi
"$PROGRAM" decayed add reef pH=7 > out 2> /dev/null
expect_text out 'synced reading 2'
"$PROGRAM" decayed add reef pH=7 > out 2>&-
expect_text out 'synced reading 3'

# The first record's length is made to reach far past the end of the file.
printf '\177' | dd of=log bs=1 seek=11 conv=notrunc 2> /dev/null
cp log damaged
expect_exit 1 log add pond pH=7
expect_text err 'log is damaged at byte 8'
cmp log damaged

# Like `list`, salvage can read a pipe.
if [ -d /proc/self/fd ]; then
  cat cut_short | expect_exit 0 /proc/self/fd/0 salvage piped
  cmp cut_short piped
fi

# A salvaged log carries on under the old name. rescue.py tries README.md's way to put it there.
expect_exit 0 log salvage new.log
printf 'skipped %s bytes at byte 8, after 0 readings\nsalvaged 1 reading\n' $((second_at - 8)) | diff - out
mv log damaged.log && mv new.log log
expect_exit 0 log add pond pH=7
expect_text out 'synced reading 2'
cmp damaged.log damaged

# A tank's name isn't a place in package.stet's limits, which would keep links from leaving it.
mkdir pond
ln -s ../log pond/log
expect_exit 0 pond/log add pond pH=7

# Export follows a link to its table, and neither replaces the log nor waits for a pipe.
ln -s pond/chart.csv chart.csv
expect_exit 0 log export chart.csv
expect_exit 0 log export
cmp out pond/chart.csv
cp log before
ln log hard_link
mkfifo pipe
for name in "$PWD/log" pond/log hard_link pipe; do
  expect_exit 3 log export "$name"
  expect_text err "$name"
  cmp log before
done

expect_exit 3 missing check
expect_exit 0 --help
expect_text out usage
