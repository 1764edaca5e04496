# Reviews

## 2027-01-06, at commit 0a0acc1

**No bug was found.**

### What was tried
- **Billing.** 140,000 generated telegrams from 40,000 meters, against a new model in exact fractions.
  They had every energy and volume code, integers of up to 64 bytes, BCD, reals, scales, tariffs, ties
  and summer time, and were shuffled and partly repeated. Every row matched, in the table, CSV and
  JSON, with each `--energy` unit and with none.
- **Readings.** 200,000 telegrams of random records, with chains of up to ten extensions, in all four
  formats. None was refused or panicked, and the JSON's raw bytes added up to each telegram's records.
- **Damage.** Every cut and every one-byte change of one telegram, in a billing period. All 7,996
  were reported, and none gave a row.
- **Options and text.** Misspelled units and dates, empty values, odd unit tables, byte-order marks,
  two frames on a line, and a meter's text with quotes, formulas and control characters.
- **Files.** Links, pipes, a folder, a file replaced or cut while being read, a full disk, and the
  program's own output and complaints as its input.
- **Size.** 400,000 meters take 3 s, 400,000 telegrams from one meter 1.4 s, and a line of 90 MB 0.6 s.

The code tables couldn't be compared with the standard's text or a real meter here either.

### For the owner to decide
Each of these follows README.md or NOTES.md, but could give a wrong bill. Each was seen with
`--from 2025-12-31 --to 2026-12-31`.

1. **`--energy kWh` leaves most rows in GJ as they are, with exit code 0.** This is NOTES.md's open
   question. On examples/building.hex, one flat shows 3741 kWh and the next 10.75 GJ, which is about
   2986 kWh. Only the unit column and standard error say so, and the note doesn't, so a spreadsheet
   that adds up the consumptions is wrong. A meter that goes from 1 to 4.6 GJ stays in GJ too, though
   it used exactly 1000 kWh. Should such a row be rounded, or get a note or another exit code?
2. **A reset goes unseen even when the captures show it.** Saved totals of 1000 kWh on the first day,
   4000 on 31 March, 5 on 30 June and 1500 on the last day give 500 kWh, with no note and exit code 0.
   The meter counted at least 4495. Should a fall between the two days get a note?
3. **A current total stands in for an unusable saved one, with no note.** The start is 1000 kWh, and
   the last day's records are `42 6C 5F 3C 44 06 00 00 00 80 04 6D 05 00 5F 3C 04 06 78 05 00 00`: a
   saved total that's marked invalid, and a current one of 1400 kWh at 00:05. That gives 400 kWh and
   exit code 0, and leaves out nearly all of the last day. An earlier total is also used if the day's
   latest telegram is damaged, though that line is then reported. Should the row say when its total
   is a current one?
4. **A negative total is billed.** A start of `42 6C 3F 3C 44 06 FF FF FF FF` is -1 kWh, so an end of
   37102 gives 37103 kWh, with no note and exit code 0. If a meter fills an unused register with FF,
   its whole life is billed to one period. Should a negative total get a note?
5. **A last DIFE of 00 now affects bills.** That rule was settled before there were billing periods.
   The records `04 6D 05 09 5F 3C 84 00 06 E8 03 00 00` give 1000 kWh as the last day's total. If a
   meter means a saved register by them, an old total passes for that day's, with no note. Does the
   rule still stand?

## 2027-01-06, a second review, at commit 3ca4b7f

**No bug was found.** This looked where the review above didn't.

### What was tried
- **Known telegrams.** The M-Bus documentation's example, and a Kamstrup heat meter's 28 records.
  Both were written from memory, so the code tables still haven't been compared with the standard.
- **Dates and headers.** All 65,536 dates, and every pair of hour and minute bytes with and without
  seconds, matched a new model. Every manufacturer code and medium got its own billing row, in order.
- **Exports.** 86,272 texts from a meter were read back from the JSON and the CSV. The JSON's were
  exact, and the CSV's differed only in `'`. Negative numbers of over 150 digits get no `'`.
- **Unit tables.** One with all 283 free codes, each of which got its own quantity, unit and scale.
  Others had blank lines, quotes, CR LF, Latin-1 or odd exponents, or came from a pipe.
- **Captures.** UTF-16, odd line endings, time stamps, Latin-1 comments, file names that aren't UTF-8,
  input that arrives a byte at a time, closed streams, and complaints added to the file being read.
- **Size.** 30,000 files with 64 descriptors, a total for every second of both days, and 100,000
  different totals of 64 bytes for one day each take under half a second.
- **Rules that meet in a bill.** A date and its total in separate telegrams, hourly saved totals that
  differ, and totals marked "positive contributions only" each give a note and exit code 1.

### For the owner to decide
The numbers go on from the list above. Each of 6 to 11 follows the written rules, but could give a
wrong bill, with no note and exit code 0. Each was seen with `--from 2025-12-31 --to 2026-12-31`.
START is the records `42 6C 3F 3C 44 06 E8 03 00 00`, which save 1000 kWh for the first day, and END
is `42 6C 5F 3C 44 06 88 13 00 00`, which save 5000 kWh for the last.

6. **Two meters with one number are billed as one.** START from bus address 1 with fabrication number
   11111111, and END from address 2 with 22222222, both KAM heat meters numbered 00000000, give
   4000 kWh. That's one meter's total minus another's. Should differing fabrication numbers get a note?
7. **A saved total is used though its date hadn't come yet.** After START, the records
   `04 6D 00 09 4F 36 04 06 B8 0B 00 00 42 6C 5F 3C 44 06 E8 03 00 00` give 0 kWh for the year. They
   say that it's 15 June 2026, with 3000 kWh, and that 1000 kWh was saved on 31 December 2026. So if a
   meter sends its next billing date without marking it as future, last year's total passes for this
   year's. Should a total dated after its telegram's own clock be left out?
8. **An invalid clock lets another date stand in.** `04 6D 00 09 4F 33 02 6C 3F 3C 04 06 B8 0B 00 00`
   has a clock of 15 March 2026, a date of 31 December 2025 and 3000 kWh, all with storage 0, and
   rightly gives no total. Mark the clock invalid, as `04 6D 80 09 4F 33`, and the current 3000 kWh
   becomes the start, so END gives 2000 kWh. Should an invalid date leave its totals undated?
9. **The highest number is billed.** After START, `42 6C 5F 3C 44 06 FF FF FF 7F` gives 2147482647 kWh,
   and `42 6C 5F 3C 4C 06 99 99 99 99` gives 99998999 kWh. A meter might mean an overflow or "no
   value" by either. Should they get a note?
10. **Only the header's status brings a warning.** START, and END with the error flags `02 FD 17 FF 00`,
    give 4000 kWh. So do START and `04 6D 3B 17 5F 3C 04 06 88 13 00 00 01 77 5A`, whose actuality
    duration says that its values are 90 days old. Should either get a note?
11. **Two swapped bytes pass the checksum,** as README.md's last line warns. START, and END with `13 88`
    for `88 13`, give 33835 kWh. Should README.md advise capturing each meter twice, so that the saved
    totals would disagree?
12. **The CSV can put a `'` inside a text,** where NOTES.md only says "in front". The customer location
    `Haus 3;-1.OG` is exported as `Haus 3;'-1.OG`. That protects a spreadsheet that splits at
    semicolons, but a program that matches the text would miss it. Should NOTES.md say so?
