#!/bin/sh
# Bills 1,000 meters from most of a year's daily captures, latest first, with the built program.
set -eu

# The totals rise by 1 kWh a day, on days 1 to 28 of each month. Meter 500 is reset on 1 July.
awk "$(cat "$(dirname "$0")/frames.awk")"'
BEGIN {
  for (month = 12; month >= 1; month--) for (day = 28; day >= 1; day--) {
    for (meter = 0; meter < 1000; meter++) {
      total = 28 * (month - 1) + day
      if (meter == 500 && month >= 7) total -= 168
      date = sprintf("02 6C %02X %02X", 64 + day, 48 + month)  # 64 and 48 are the bits of 2026.
      energy = sprintf("02 06 %02X %02X", total % 256, int(total / 256))
      print answer_from(meter, date " " energy)
    }
  }
}' > capture

code=0
"$PROGRAM" --format csv --from 2026-01-01 --to 2026-12-28 capture > out 2> err || code=$?
[ "$code" -eq 1 ] || { echo "expected exit code 1, but got $code"; exit 1; }

count=$(grep -c ',1,336,335,kWh,$' out)
[ "$count" -eq 999 ] || { echo "expected 999 consumptions, but got $count"; exit 1; }

echo 'mbus: meter 00000500, KAM, heat (outlet): no consumption: the total went down on 2026-07-01' |
  diff - err
