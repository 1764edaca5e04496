# Notes

## Open questions
None.

## Rules that must always hold
1. Last year's total never passes for today's: every bit of a record's storage number, tariff and
   subunit lands in its own place, and a saved value is never called current.
2. A damaged or truncated telegram gives me no readings, not even from its intact records.
3. A record with a code that isn't known is marked undecoded, with its raw bytes and no unit.
4. Scaling never loses a digit: I get exactly the meter's number times its power of ten.
5. No record goes missing, and no byte is read as part of the wrong record.
6. My own unit table can add codes, but can't change what a standard code means.
7. A measured quantity's value is always a number, and never the meter's marker for "invalid". Every
   other number that's sent for it is decoded, if its code and extensions are known.
8. A consumption is exactly one meter's own total for the last day minus its own total for the first,
   and is never guessed, rounded or negative. So a bill never uses a total that's negative or dated
   after its telegram's own day, and a meter gets no consumption if its total fell during the period
   or its fabrication numbers differ, by README.md's rules.
9. A billing period's rows don't depend on the order of the files or telegrams, or on a telegram being
   there twice.
10. A row's unit is the unit of every number in it.
11. A bill complains of the same lines and files as the readings do, in the same words, and its exit
    code is never lower than theirs. A refused line adds nothing to a bill.

## Other rules

### Options, lines and frames
- If `--units`, `--from`, `--to` or `--energy` is given twice, the last one is used, and the earlier
  one isn't checked.
- Lines end in LF or CR LF. A line with more text after a lone CR is refused, even if that's in a
  comment, since it could hide further telegrams.
- Intact acknowledgements, requests and commands from the master are skipped without complaint. Any
  other frame that isn't a meter's plain answer with CI 72 is refused, and so is a line with anything
  after the stop byte.
- Offsets in messages count from 0, and lines and columns from 1.
- Telegrams aren't joined. If more records follow in the next one, the last row's note says so.

### Records
- A record whose length can't be known refuses its whole telegram. That's one with a reserved DIF or
  length code, with more than ten extensions in a chain, or with a plain-text unit before its VIFEs.
  So that the two orders can be told apart, a unit after VIFEs must have 1 to 31 characters, and no
  control character but NUL. Any other refuses the telegram too.
- Idle fillers aren't records, and only the explanation shows them.
- A last DIFE of 00 adds nothing, so a record such as `84 00 06 …` can be current.
- A record with an unknown code or extension, or an error extension, is undecoded and has that as its
  note, whatever its data. Additive corrections and the extensions for the date or duration of an
  event count as unknown.
- A record with no usable value is undecoded too: no data, a BCD digit above 9, an infinity or NaN, or
  an invalid or recurring date. A highest BCD digit of F is a minus sign.
- The marker for "invalid" applies wherever a binary integer is read with a sign, which includes a
  user's codes and plain-text units. Identifiers, counters, flags, BCD and reals have no such marker.
- Text is a value only under an identifier, or with a plain-text unit that isn't scaled. Under any
  other code, a user's included, it's undecoded, even if it's all digits.
- A user's code 6F takes no extensions, since with its extension bit it's the escape EF.

### How a reading is shown
- Units are the standard's own, in ASCII. A reading's is never converted, so 37,351 kWh may show in Wh.
- A reading's trailing zeros show the meter's resolution. A real is written exactly, as in
  21.299999237060546875.
- A qualifier is part of the quantity's name, as in "energy (negative contributions only)".
- Without century bits, years run from 1981 to 2080. Times are the meter's own, with no zone. Summer
  time is in a row's note, and on the explanation's data line, as in
  `data: 2026-07-01T10:30 (summer time)`.
- BCD identifiers keep their leading zeros, flags are in hexadecimal, and control characters and
  backslashes in a meter's text are written as in `\x1B`.
- In CSV, text that a spreadsheet would run as a formula gets a `'` in front. A `'` can also land
  inside a text, after a comma or a semicolon at which a spreadsheet might split it, as in
  `Haus 3;'-1.OG`.
- In JSON, values are strings, and a field with nothing to say is left out.

### Bills
- A record still counts if its extensions only scale it or say "no error".
- Seconds count in a total's time, and a time without them is at second 0. Summer time plays no part,
  so on the night that the clocks go back, 02:50 in summer time is later than 02:10 after it.
- Totals are compared once they're in kWh, GJ, Mcal or m3, so 33.3 MWh agrees with 33,300 kWh.
- A total of zero is used even if it's sent with a minus sign.
- Leading zeros count in a fabrication number, so 00001234 in BCD differs from the integer 1234.
