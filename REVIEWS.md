# Reviews

## 2027-01-06, at commit 0a0acc1

**No bug was found.**

### What was tried
- **Billing.** 140,000 generated telegrams from 40,000 meters, against a new model in exact fractions.
  They had every energy and volume code, integers of up to 64 bytes, BCD, reals, scales, tariffs, ties
  and summer time, and were shuffled and partly repeated. Every row matched, in the table, CSV and
  JSON, with each `--energy` unit and with none.
- **Readings.** 200,000 telegrams of random records, with chains of up to ten extensions, in all four
  formats. None was refused or panicked, and the JSON's raw bytes added up to each telegram's records.
- **Damage.** Every cut and every one-byte change of one telegram, in a billing period. All 7,996
  were reported, and none gave a row.
- **Options and text.** Misspelled units and dates, empty values, odd unit tables, byte-order marks,
  two frames on a line, and a meter's text with quotes, formulas and control characters.
- **Files.** Links, pipes, a folder, a file replaced or cut while being read, a full disk, and the
  program's own output and complaints as its input.
- **Size.** 400,000 meters take 3 s, 400,000 telegrams from one meter 1.4 s, and a line of 90 MB 0.6 s.

The code tables couldn't be compared with the standard's text or a real meter here either.

### For the owner to decide
Each of these follows README.md or NOTES.md, but could give a wrong bill. Each was seen with
`--from 2025-12-31 --to 2026-12-31`.

1. **`--energy kWh` leaves most rows in GJ as they are, with exit code 0.** This is NOTES.md's open
   question. On examples/building.hex, one flat shows 3741 kWh and the next 10.75 GJ, which is about
   2986 kWh. Only the unit column and standard error say so, and the note doesn't, so a spreadsheet
   that adds up the consumptions is wrong. A meter that goes from 1 to 4.6 GJ stays in GJ too, though
   it used exactly 1000 kWh. Should such a row be rounded, or get a note or another exit code?
2. **A reset goes unseen even when the captures show it.** Saved totals of 1000 kWh on the first day,
   4000 on 31 March, 5 on 30 June and 1500 on the last day give 500 kWh, with no note and exit code 0.
   The meter counted at least 4495. Should a fall between the two days get a note?
3. **A current total stands in for an unusable saved one, with no note.** The start is 1000 kWh, and
   the last day's records are `42 6C 5F 3C 44 06 00 00 00 80 04 6D 05 00 5F 3C 04 06 78 05 00 00`: a
   saved total that's marked invalid, and a current one of 1400 kWh at 00:05. That gives 400 kWh and
   exit code 0, and leaves out nearly all of the last day. An earlier total is also used if the day's
   latest telegram is damaged, though that line is then reported. Should the row say when its total
   is a current one?
4. **A negative total is billed.** A start of `42 6C 3F 3C 44 06 FF FF FF FF` is -1 kWh, so an end of
   37102 gives 37103 kWh, with no note and exit code 0. If a meter fills an unused register with FF,
   its whole life is billed to one period. Should a negative total get a note?
5. **A last DIFE of 00 now affects bills.** That rule was settled before there were billing periods.
   The records `04 6D 05 09 5F 3C 84 00 06 E8 03 00 00` give 1000 kWh as the last day's total. If a
   meter means a saved register by them, an old total passes for that day's, with no note. Does the
   rule still stand?
