#!/bin/sh
# Runs a billing period for 5,000 meters, with the longest frames, through the built program.
set -eu

# Each meter saved 1 kWh on the first day, and its frame is full of totals of 3 kWh for the last.
awk 'BEGIN {
  for (n = 0; n < 76; n++) totals = totals " 01 06 03"
  for (meter = 4999; meter >= 0; meter--) {
    low = meter % 100; high = int(meter / 100)
    sum = 1711 + low + 6 * int(low / 10) + high + 6 * int(high / 10)
    printf "68 FF FF 68 08 05 72 %02d %02d 00 00 2D 2C 08 04 2A 00 00 00", low, high
    printf " 41 06 01 42 6C 3F 3C 02 6C 5F 3C 2F%s %02X 16\n", totals, sum % 256
  }
}' > capture

expect_rows() {
  "$PROGRAM" --format "$1" --from 2025-12-31 --to 2026-12-31 ${3:+--energy "$3"} capture capture > out
  count=$(grep -c -- "$2" out)
  [ "$count" -eq 5000 ] || { echo "$1: expected 5000 rows, but got $count"; exit 1; }
}

expect_rows table ' 1  *3  *2  kWh$'
expect_rows csv ',1,3,2,kWh,$'
expect_rows csv ',0.0036,0.0108,0.0072,GJ,$' GJ
expect_rows json '"start":"1","end":"3","consumption":"2","unit":"kWh"}$'
sort -c out
