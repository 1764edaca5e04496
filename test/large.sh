#!/bin/sh
# Runs a large capture of the longest frames through each format of the built program, $PROGRAM.
set -eu

# A header and 80 records of 1 kWh fill a frame's 255 bytes.
telegram='68 FF FF 68 08 05 72 17 58 85 06 2D 2C 08 04 2A 00 00 00'
for _ in $(seq 80); do telegram="$telegram 01 06 01"; done
yes "$telegram 88 16" | head -n 5000 > capture

expect_count() {
  count=$("$PROGRAM" --format "$1" capture | grep -oF -- "$2" | wc -l)
  [ "$count" -eq 400000 ] || { echo "$1: expected 400000 readings, but got $count"; exit 1; }
}

expect_count table '1000  Wh'
expect_count csv ',1000,Wh,'
expect_count json '"value":"1000","unit":"Wh"'
expect_count explain 'data: 1000 Wh'
