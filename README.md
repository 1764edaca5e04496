# mbus

mbus is a command for technicians who bill buildings for heating. It reads the messages, called
telegrams, that were captured from wired M-Bus meters (EN 13757-3). It can show their readings with
units, export them, explain them byte by byte, or work out each meter's consumption for a billing
period.

It reads long frames with variable data (CI 72), which may hold integers, BCD, reals, text and dates
in the common units. It doesn't read wireless or encrypted telegrams, or manufacturer-specific data.

Build it with `stet build -o tmp/mbus`, and run the examples below from the project's top folder.

## Decoding a capture

A capture is a text file with one telegram on each line, in hexadecimal. Bytes may be separated by
spaces, tabs, `:` or `-`, and `#` begins a comment. You can name any number of captures. If you name
none, or `-`, mbus reads standard input.

    $ tmp/mbus examples/flat.hex
    examples/flat.hex:2: meter 06855817, KAM version 8, heat (outlet), status: ok
    #  period   storage  tariff  subunit  function       quantity               value  unit  note
    1  current        0       0        0  instantaneous  energy              37351000  Wh
    2  current        0       0        0  instantaneous  volume                561.08  m3
    3  current        0       0        0  instantaneous  flow temperature       73.06  degC
    4  current        0       1        0  instantaneous  energy              10000000  Wh
    5  saved          1       0        0  instantaneous  date              2026-12-31
    6  saved          1       0        0  instantaneous  energy              33361000  Wh
    7                 0       0        0  instantaneous  UNDECODED                           unknown unit code FB 02: 02 FB 02 39 30

Each row is one record of the telegram. Today's total is the row that's `current` and
`instantaneous`, with tariff 0 and subunit 0. A `saved` row is from an earlier time, which is usually
the date with the same storage number. A `future` row is one such as the next billing date. A record
that mbus can't read is marked as undecoded, with the reason and its raw bytes. A damaged telegram
gives no rows at all, and a complaint on standard error.

`--format csv` writes a line for each record, and `--format json` writes a line for each telegram.
`--format explain` shows every byte, and where its bits land.

    $ tmp/mbus --format csv examples/flat.hex | head -n 2
    source,meter,manufacturer,medium,meter_status,record,status,period,storage,tariff,subunit,function,quantity,value,unit,note,raw
    examples/flat.hex:2,06855817,KAM,heat (outlet),ok,1,decoded,current,0,0,0,instantaneous,energy,37351000,Wh,,04 06 E7 91 00 00

Import the CSV's meter and value columns as text, so that a spreadsheet doesn't drop leading zeros or
round long numbers.

### Adding unit codes

Record 7 above has a code that isn't built in. You can supply such codes in a table of your own.

    $ cat examples/units.csv
    code,quantity,unit,exponent
    FB 02,reactive energy,kVARh,0
    $ tmp/mbus --units examples/units.csv examples/flat.hex | grep reactive
    7  current        0       0        0  instantaneous  reactive energy        12345  kVARh

Write the code as the "unknown unit code" note shows it. The value is the meter's number times ten to
the exponent, which may be from -30 to 30, and extensions apply as usual. The number is read with a
sign, so a table can't add a date, text, flags or an unsigned counter. It can't list a code twice, or
one that's built in or manufacturer-specific.

## Billing a period

Give the period's first day with `--from`, and its last day, which must be later, with `--to`.

    $ tmp/mbus --from 2025-12-31 --to 2026-12-31 examples/building.hex
    meter     manufacturer  medium         from        to           start     end  consumption  unit  note
    00412007  KAM           warm water     2025-12-31  2026-12-31  87.125  118.25       31.125  m3
    06855817  KAM           heat (outlet)  2025-12-31  2026-12-31   33361   37102         3741  kWh
    12345678  LUG           heat (outlet)  2025-12-31  2026-12-31   42.25      53        10.75  GJ    check the meter's status

This reads all the captures, in any order, and prints a row for each meter as a table, CSV or JSON.
Telegrams with the same meter number, manufacturer and medium are one meter. The start is the meter's
total for the first day, the end is its total for the last, and the consumption is the end minus the
start. Read [the limits of a bill](#the-limits-of-a-bill) before you rely on one.

A bill complains of the same lines and files as the readings do, in the same words. A refused line
adds nothing to it, and might be the only one that shows a reset, so look into each complaint.

### Which totals are used

A water meter's totals are its volumes, and any other meter's are its energies. Wh and MWh are given
in kWh, and J in GJ, with no rounding.

A record only counts if it's decoded, instantaneous and not future, with tariff 0, subunit 0, a
built-in code, and no qualifier or divisor. A total that counts is dated by the dates that count in
its own telegram and have its storage number. It's left out in any of these cases:
- **It has no date, or its dates name different days.**
- **It's below zero.** A total of zero is used.
- **It's saved for a day that hasn't come.** That's a day later than every day that its telegram's
  dates with storage 0 name. Times play no part. If no such date counts, the total is used.
- **It's current, and its telegram has an undecoded clock.** None of that telegram's dates with
  storage 0 counts. A clock is an instantaneous record with code 6D, with storage, tariff and subunit
  0, and with no unit extension (VIFE) but 00 to 1F. Other undecoded dates are ignored.

Of the totals that remain, a day's saved ones are used. If it has none, its current ones with the
latest time are used.

### The notes

A row has the first of these notes that applies. All but the last leave the consumption empty, and
give exit code 1 or more.

| Note | Meaning |
|-|-|
| `the fabrication numbers differ` | Two of the meter's telegrams, of any day, have different ones. No start, end or unit is shown. |
| `no total for DAY`, `totals for DAY disagree` | That day has no total, or those used differ in value or unit. The `--from` day comes first. |
| `the units differ` | The start and the end can't be subtracted, so neither is shown. |
| `the total went down` | The end is below the start. |
| `the total went down on DAY` | That's the first day from the start to the end, both included, whose total is below an earlier one, however little. The start and the end are shown. |
| `check the meter's status` | One of the meter's telegrams, of any day, has a status other than ok. |

Each day between the two has its total chosen as the start and the end are. A day is passed over if
its totals disagree, or its unit isn't the start's.

A telegram's fabrication number is its first that counts and has storage 0. The numbers are compared
as the readings show them, and a telegram with none has no say.

### One unit of energy

`--energy` asks for a billing period's energies in `kWh`, `MWh` or `GJ`, which must be spelled just so.

    $ tmp/mbus --from 2025-12-31 --to 2026-12-31 --energy GJ examples/building.hex
    meter     manufacturer  medium         from        to             start       end  consumption  unit  note
    00412007  KAM           warm water     2025-12-31  2026-12-31    87.125    118.25       31.125  m3
    06855817  KAM           heat (outlet)  2025-12-31  2026-12-31  120.0996  133.5672      13.4676  GJ
    12345678  LUG           heat (outlet)  2025-12-31  2026-12-31     42.25        53        10.75  GJ    check the meter's status

It converts the start, the end and the consumption, taking 1 MWh as 1000 kWh or 3.6 GJ, and 1 Mcal as
1.163 kWh. Rows in m3 stay as they are. The totals and the note are decided before converting, so a
meter that starts in kWh and ends in GJ still gets `the units differ`.

Nothing is rounded. 3.6 GJ is 1000 kWh, but 1 GJ is 277.777... kWh. If any one of a row's numbers
would never end, the whole row stays in GJ, its unit column says so, and standard error names the
meter. That doesn't change the exit code.

### The limits of a bill

- **Another day's total is never taken, however near.** A meter that saves its total at 00:00 on
  1 January has none saved for 31 December, so name the days that the meter uses.
- **A current total that's used for want of a saved one leaves out the rest of its day.** If the last
  day's only usable total is from 00:05, nearly all of that day is missing, and no note says so.
- **With an undecoded clock, a total saved for a day that hasn't come is used.** The telegram then has
  no day of its own to compare it with.
- **The highest number, error flags and an actuality duration bring no note.** A total of 99999999 is
  billed, though the meter may mean an overflow by it. So is one whose telegram has a record that
  reports an error, or says that its values are old. Only the status in the header brings a note.
- **A reset that no captured day shows goes unseen.** If the meter was reset or rolled over, and its
  total had caught up by the next captured day, the consumption is too low and no note says so.
- **A saved total that's coarser than the current ones can look like a fall.** A saved 3.3 MWh on the
  day after a current 3340 kWh leaves the meter with no consumption.
- **Two meters that share a number go unseen without fabrication numbers.** Unless both send one,
  they're billed as one meter.
- **Some damage can't be seen.** M-Bus's one-byte checksum can't catch two changes that cancel out, in
  a bill or in the readings.
- **Most rows in GJ can't be given in kWh or MWh.** `--energy GJ` converts every row of energy, so
  choose it if any of a building's meters counts in GJ.
- **Memory grows with the meters and their captured days in the period.** 336 days of 1,000 meters
  take about 80 MB.

## Exit codes

| Exit code | Meaning |
|-|-|
| 0 | Every telegram was read, though some records may be marked undecoded, or some rows left in GJ. |
| 1 | A line was refused, a file had no telegram, or a meter's consumption couldn't be worked out. Standard error says where and why. The rest is still shown. |
| 2 | An option or the unit table is wrong, or a file or the output can't be used. |

## What's proved

Each rule here is proved of one step between a line's digits and the rows that the outputs are
written from. The proofs take the claims of Stet's own libraries as given. They also rely on the
header's fields, the code tables and the command that joins the steps, which are in the next section.

**Which telegrams are read**
- If a line is accepted, its bytes are exactly its digits before any comment.
- A frame passes its check just if its delimiters, lengths and checksum are right. Cutting such a
  frame short, or changing any one byte, makes it fail.
- A telegram is decoded just if it's an intact, unencrypted answer with CI 72 whose records are all
  whole. Only security modes 1 to 15 count as encrypted. An unknown code or a bad value never refuses
  a telegram, but a record whose length isn't certain does. NOTES.md lists those records.
- A plain-text unit that's sent before its VIFEs, against the standard's order, refuses its telegram.
  That covers a text of 1 to 127 characters, with no control character but NUL.
- When readings are shown, a line that isn't a decoded telegram gives none, and a damaged frame that
  begins with 68 always gives a complaint.

**Readings**
- Each byte between the header and the checksum is in exactly one record or filler. No chain of
  extensions is cut in two, and a record's data has the size and encoding that the record gives.
- Each storage, tariff and subunit bit of up to ten extensions lands in its own place, and no other
  bit is set. A reading is future just if it's marked so, current just if it isn't and has no storage
  bit, and otherwise saved.
- A record is decoded just if its unit is in a table or in its own text, all of its extensions are
  known and apply to it, and its data is a value of that kind. It then has its own code's quantity and
  unit, with each extension's qualifier or divisor.
- Your own table can't list or change a built-in code, an escape or the manufacturer's code.
- A number is exactly the one in its bytes, with its sign, times the powers of ten of its code and
  extensions. The lowest signed integer of any width, which means "invalid", is never a reading, and
  every other one is still a number.
- A reading that has a unit, is measured or counted, or has a code of yours is a number, unless its
  unit is in plain text. A meter's text is a value only there and under an identifier.
- Each field of a date or time comes from its own bits, and one that doesn't exist is undecoded.
- Every record gets one row, in order, with its own storage number, tariff, subunit and function. A
  decoded record's row has its period, quantity, value and unit, with every digit of a number in its
  place. An undecoded record's row has none of those four.

**Bills**
- A bill uses, skips or refuses any line just as the readings do, and a refusal has the same reason,
  word for word. A line that's skipped or refused adds nothing to a bill.
- A bill never skips a line with a stray character before its comment, a damaged frame that begins
  with 68, or an answer that can be decoded.
- Working out and writing the rows never lowers the exit code that reading the captures gave.
- A telegram's totals are just those that the rules above allow, each with its exact value and the
  latest time that its dates give.
- A telegram's totals for the period, its status and its fabrication number go to the meter that its
  header names and to no other. Each meter gets one row, which is worked out from those alone.
- A meter whose fabrication numbers differ gets that reason and no numbers.
- Any other meter's start and end, where they're shown, are the totals that the rules above choose for
  those very days. Its consumption is exactly the end minus the start, and is never negative. It has
  none just if a note other than the status's applies, and its reason is then the first that does. A
  day that's named for going down is the first such day.
- A meter's start, end, consumption and reason don't depend on the order of its totals, or on one
  being there twice.
- Converting a row in kWh, GJ or Mcal gives exactly the same energies, with no trailing zeros. Its
  consumption is still the end minus the start and never negative, or its reason for having none is
  kept. A row in m3, or with no numbers, doesn't change. Converting only fails if the row is in GJ and
  one of its numbers would never end in the chosen kWh or MWh.
- A row has its numbers with every digit in its place, and its unit is that of its start and its end.

No index or sum in the decoder goes out of range. A few internal assumptions and the count of lines
are checked at run time instead.

## What's only tested

Nothing in this section is proved.

- **The code tables.** These say what each unit code and medium stands for. That includes which codes
  are energies, volumes, dates, fabrication numbers or other identifiers, which have a sign, and which
  media are water. Every unit code and extension is compared with a second table. Both tables are from
  memory, as are the claims, so they would share a misremembered code. **They haven't been compared
  with the standard's text, or tried against a real meter.**
- **Reading the input.** Tests check that a good line is accepted, that a meter's number,
  manufacturer, medium and status are read from its header, and that each code in your own table gets
  the meaning that you wrote.
- **The command.** It reads the options and files, passes on each telegram, converts each row or leaves
  it with a warning, prints the rows and complaints, and sets the exit code. Generated captures with
  damaged lines check which meter each reading stands under, the complaints and the exit code. Examples
  check the rest.
- **The complaints that a bill prints.** It's proved that a bill and the readings judge a line alike.
  That the command then names the same lines and files for both, with an exit code that's no lower
  for the bill, is only tested. So is that both refuse a byte with one digit, text after a lone
  carriage return and an encrypted or unsupported answer, and that both skip blank lines, comments
  and the bus's other traffic. Each kind of line is tried in a bill's three formats, and in generated
  captures over several files, with and without `--energy`.
- **Writing the readings.** This covers the four formats, the words of a record's note, and how dates,
  text, BCD identifiers, flags and raw bytes are written. A separate model works out the rows for
  generated records, and for every unit code and extension in each kind of encoding. They're compared
  with the table, the CSV, the JSON and the explanation's headings, values and notes. The explanation's
  other lines have examples.
- **A bill from end to end.** This covers its three formats, its days and the words of its notes.
  Generated captures are compared with a separate model's rows in CSV, complaints and exit code, with
  and without `--energy`. They're run again backward, in two files, with a telegram repeated. The table
  and the JSON have examples.
- **Large captures.** Scripts run 400,000 records and 5,000 meters through each format, and find a
  reset among 336 days of 1,000 meters.
