#!/bin/sh
# Tests the output and exit codes of the built program, $PROGRAM. It runs in an empty folder.
set -eu

# Runs a command, saves what it prints in the files out and err, and checks its exit code.
expect_exit() {
  expected_code=$1
  shift
  code=0
  "$@" > out 2> err || code=$?
  if [ "$code" != "$expected_code" ]; then
    echo "$*: expected exit code $expected_code, but got $code: $(cat err)"
    exit 1
  fi
}

expect_text() {
  grep -qF -- "$2" "$1" || { echo "expected '$2' in $1, but got: $(cat "$1")"; exit 1; }
}

telegram='68 1F 1F 68 08 02 72 78 56 34 12 24 40 01 07 55 00 00 00'
telegram="$telegram 03 13 15 31 00 DA 02 3B 13 01 8B 60 04 37 18 02 18 16"
echo "$telegram" > in
expect_exit 0 "$PROGRAM" in
expect_text out '12.565  m3'

echo "${telegram% 16}" > truncated
expect_exit 1 "$PROGRAM" < truncated
expect_text err 'the frame is cut short'
test ! -s out

# Readings that couldn't be written mustn't pass for a finished export.
if [ -w /dev/full ]; then
  expect_exit 2 sh -c '"$PROGRAM" in > /dev/full'
  expect_text err 'the disk is full'
fi

expect_exit 2 "$PROGRAM" missing
expect_text err 'no such file or folder'

expect_exit 0 "$PROGRAM" --help
expect_text out usage
