#!/bin/sh
# Runs a billing period for 5,000 meters, with the longest frames, through the built program.
set -eu

# Each meter saved 1 kWh on the first day, and its frame is full of totals of 3 kWh for the last.
awk "$(cat "$(dirname "$0")/frames.awk")"'
BEGIN {
  records = "41 06 01 42 6C 3F 3C 02 6C 5F 3C 2F"
  for (n = 0; n < 76; n++) records = records " 01 06 03"
  for (meter = 4999; meter >= 0; meter--) print answer_from(meter, records)
}' > capture

expect_rows() {
  "$PROGRAM" --format "$1" --from 2025-12-31 --to 2026-12-31 ${3:+--energy "$3"} capture capture > out
  count=$(grep -c -- "$2" out)
  [ "$count" -eq 5000 ] || { echo "$1: expected 5000 rows, but got $count"; exit 1; }
}

expect_rows table ' 1  *3  *2  kWh$'
expect_rows csv ',1,3,2,kWh,$'
expect_rows csv ',0.0036,0.0108,0.0072,GJ,$' GJ
expect_rows json '"start":"1","end":"3","consumption":"2","unit":"kWh"}$'
sort -c out
