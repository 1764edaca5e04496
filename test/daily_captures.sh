#!/bin/sh
# Bills 1,000 meters from most of a year's daily captures, latest first, with the built program.
set -eu

# The totals rise by 1 kWh a day, on days 1 to 28 of each month. Meter 500 is reset on 1 July.
awk 'BEGIN {
  for (month = 12; month >= 1; month--) for (day = 28; day >= 1; day--) {
    for (meter = 0; meter < 1000; meter++) {
      total = 28 * (month - 1) + day
      if (meter == 500 && month >= 7) total -= 168
      low = meter % 100; high = int(meter / 100)
      sum = 388 + low + 6 * int(low / 10) + high
      sum += (64 + day) + (48 + month) + total % 256 + int(total / 256)
      printf "68 17 17 68 08 05 72 %02d %02d 00 00 2D 2C 08 04 2A 00 00 00", low, high
      printf " 02 6C %02X %02X", 64 + day, 48 + month
      printf " 02 06 %02X %02X %02X 16\n", total % 256, int(total / 256), sum % 256
    }
  }
}' > capture

code=0
"$PROGRAM" --format csv --from 2026-01-01 --to 2026-12-28 capture > out 2> err || code=$?
[ "$code" -eq 1 ] || { echo "expected exit code 1, but got $code"; exit 1; }

count=$(grep -c ',1,336,335,kWh,$' out)
[ "$count" -eq 999 ] || { echo "expected 999 consumptions, but got $count"; exit 1; }

echo 'mbus: meter 00000500, KAM, heat (outlet): no consumption: the total went down on 2026-07-01' |
  diff - err
