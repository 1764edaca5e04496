# mbus

Decodes wired M-Bus (EN 13757-3) heat meter telegrams into readings with units, for export or as a
byte-by-byte explanation, and works out each meter's consumption for a billing period. Build it with
`stet build -o tmp/mbus`, and run:

    $ tmp/mbus examples/flat.hex
    examples/flat.hex:2: meter 06855817, KAM version 8, heat (outlet), status: ok
    #  period   storage  tariff  subunit  function       quantity               value  unit  note
    1  current        0       0        0  instantaneous  energy              37351000  Wh
    2  current        0       0        0  instantaneous  volume                561.08  m3
    3  current        0       0        0  instantaneous  flow temperature       73.06  degC
    4  current        0       1        0  instantaneous  energy              10000000  Wh
    5  saved          1       0        0  instantaneous  date              2026-12-31
    6  saved          1       0        0  instantaneous  energy              33361000  Wh
    7                 0       0        0  instantaneous  UNDECODED                           unknown unit code FB 02: 02 FB 02 39 30

    $ tmp/mbus --format csv examples/flat.hex          # a line for each record
    $ tmp/mbus --format json examples/flat.hex         # a line for each telegram
    $ tmp/mbus --format explain < examples/flat.hex    # every byte, and where its bits land

A capture has one telegram on each line, in hexadecimal. Bytes may be separated by spaces, tabs, `:`
or `-`, and `#` begins a comment. Name any number of files, or none or `-` for standard input.

It reads long frames with variable data (CI 72): integers, BCD, reals, text, dates, and the common
units and extensions. It doesn't read wireless or encrypted telegrams, or manufacturer-specific data.

Today's total is the row that's `current` and `instantaneous`, with tariff 0 and subunit 0. A
`saved` row is from an earlier time, usually the date with the same storage number, and a `future`
row is one such as the next billing date. Import the CSV's meter and value columns as text if a
spreadsheet mustn't drop leading zeros or round long numbers.

| Exit code | Meaning |
|-|-|
| 0 | Every telegram was read, though some records may be marked undecoded, or some rows left in GJ. |
| 1 | A line was refused, a file had no telegram, or a meter's consumption couldn't be worked out. Standard error says where and why. The rest is still shown. |
| 2 | An option or the unit table is wrong, or a file or the output can't be used. |

## Consumption for a billing period

    $ tmp/mbus --from 2025-12-31 --to 2026-12-31 examples/building.hex
    meter     manufacturer  medium         from        to           start     end  consumption  unit  note
    00412007  KAM           warm water     2025-12-31  2026-12-31  87.125  118.25       31.125  m3
    06855817  KAM           heat (outlet)  2025-12-31  2026-12-31   33361   37102         3741  kWh
    12345678  LUG           heat (outlet)  2025-12-31  2026-12-31   42.25      53        10.75  GJ    check the meter's status

This reads all the captures, in any order, and prints a row for each meter as a table, CSV or JSON.
Both days are needed, and `--from` must be the earlier. Telegrams with the same meter number,
manufacturer and medium are one meter.

A water meter's totals are its volumes, and any other's are its energies. Wh and MWh are given in
kWh, and J in GJ, with no rounding. A total is dated by the dates in its own telegram that have its
storage number, and isn't used if there are none, or they name different days. A total or a date
only counts if it's decoded, instantaneous and not future, with tariff 0, subunit 0, a built-in
code, and no qualifier or divisor. Besides that:
- **A total below zero is left out,** as an undecoded one is. Zero is used.
- **A saved total isn't used if its day hasn't come.** That's so if the day is later than every day
  named by its telegram's dates that count and have storage 0. Times play no part. If the telegram has
  no such date, the total is used.
- **If a telegram has an undecoded clock, none of its dates with storage 0 counts.** So its current
  totals aren't used, and its saved ones are, whatever their day. A clock is an instantaneous record
  with code 6D, with storage, tariff and subunit 0, and no VIFE but 00 to 1F. Other undecoded dates
  are ignored.

The start is the total for the `--from` day, and the end is that for the `--to` day. A day's saved
totals are used, or if it has none, its current ones with the latest time. A row has the first of
these notes that applies. All but the last leave the consumption empty, and give exit code 1 or more.

| Note | Meaning |
|-|-|
| `the fabrication numbers differ` | Two of the meter's telegrams, of any day, have different ones. No start, end or unit is shown. |
| `no total for DAY`, `totals for DAY disagree` | That day has no total, or those used differ in value or unit. The `--from` day comes first. |
| `the units differ` | The start and the end can't be subtracted, so neither is shown. |
| `the total went down` | The end is below the start. |
| `the total went down on DAY` | That's the first day from the start to the end, both included, whose total is below an earlier one, however little. The start and the end are shown. |
| `check the meter's status` | One of the meter's telegrams, of any day, has a status other than ok. |

Each day between the two has its total chosen as the start and the end are. A day is passed over if
its totals disagree, or its unit isn't the start's.

A telegram's fabrication number is its first that counts, as a total or a date does, and has
storage 0. They're compared as the readings show them. A telegram with none has no say.

There are three limits:
- **Another day's total is never taken, however near.** A meter that saves its total at 00:00 on
  1 January has none saved for 31 December, so name the days that the meter uses.
- **A reset that no captured day shows goes unseen.** If the meter was reset or rolled over, and its
  total had caught up by the next captured day, the consumption is too low and no note says so.
- **Two meters that share a number go unseen without fabrication numbers.** Unless both send one,
  they're billed as one meter.

### One unit of energy

    $ tmp/mbus --from 2025-12-31 --to 2026-12-31 --energy GJ examples/building.hex
    meter     manufacturer  medium         from        to             start       end  consumption  unit  note
    00412007  KAM           warm water     2025-12-31  2026-12-31    87.125    118.25       31.125  m3
    06855817  KAM           heat (outlet)  2025-12-31  2026-12-31  120.0996  133.5672      13.4676  GJ
    12345678  LUG           heat (outlet)  2025-12-31  2026-12-31     42.25        53        10.75  GJ    check the meter's status

`--energy` takes `kWh`, `MWh` or `GJ`, spelled just so, and needs a billing period. It converts the
start, end and consumption of each row of energy, by these factors:
- 1 MWh = 1000 kWh
- 1 MWh = 3.6 GJ
- 1 Mcal = 1.163 kWh

Rows in m3 stay as they are. The totals and the note are decided before converting, so a meter that
starts in kWh and ends in GJ still gets `the units differ`.

**Nothing is rounded, so most rows in GJ can't be given in kWh or MWh.** 3.6 GJ is 1000 kWh, but
1 GJ is 277.777... kWh. If one of a row's numbers would never end, the whole row stays in GJ, its unit
column says so, and standard error names the meter. That doesn't change the exit code. `--energy GJ`
converts every row of energy, so choose it if any of a building's meters counts in GJ.

## Further unit codes

    $ cat examples/units.csv
    code,quantity,unit,exponent
    FB 02,reactive energy,kVARh,0
    $ tmp/mbus --units examples/units.csv examples/flat.hex

Write the code as the "unknown unit code" note shows it. The value is the meter's number times ten to
the exponent, which may be from -30 to 30, and extensions apply as usual. The number is read with a
sign, so a table can't add a date, text, flags or an unsigned counter. It can't list a code twice, or
one that's built in or manufacturer-specific.

## What's proved

The proofs follow a line from its hexadecimal digits to the rows that the table, CSV and JSON are
written from. They take the claims of Stet's own libraries as given. The rules below rely on three
steps that are only tested:
- Reading a meter's number, manufacturer, medium and status from its header.
- What each unit code stands for, whether it's built in or read from your own table.
- The command that joins the proved steps: it reads the options and files, passes on each telegram,
  converts each row or leaves it with a warning, prints the rows and complaints, and sets the exit code.

**Which telegrams are read**
- A line's bytes are exactly its digits before any comment. That a good line is accepted is only
  tested.
- A frame passes its check just if its delimiters, lengths and checksum are right. Cutting such a
  frame short, or changing any one byte, makes it fail.
- A telegram is decoded just if it's an intact, unencrypted answer with CI 72 whose records are all
  whole. Only security modes 1 to 15 count as encrypted. An unknown unit code, an unknown extension
  or a bad value never refuses it. A record whose length isn't certain does, and NOTES.md lists those.
- A record that has a plain-text unit before its VIFEs, against the standard's order, is never read
  as something else: its telegram is refused. That covers a text of 1 to 127 characters, with no
  control character but NUL.
- A line that isn't a decoded telegram gives no readings as a table, CSV or JSON, and isn't explained
  as a telegram. A damaged frame that begins with 68 always gives a complaint. That an encrypted or
  unsupported answer does too is only tested. In a billing period, leaving such lines out and
  complaining of them are both only tested.

**Records**
- Each byte after the header, up to the checksum, is in exactly one record or filler. No chain of
  extensions is cut in two, and a record's data has the size and encoding that its DIF or length
  byte gives.
- Each storage, tariff and subunit bit of a chain of up to ten extensions lands in its own place, and
  no other bit is set. A reading is future just if it's marked so, current just if it isn't and has
  no storage bit, and otherwise saved.
- A record is decoded just if its unit is in a table or in its own text, all of its extensions are
  known and apply to it, and its data is a value of that kind.
- A reading has its own code's quantity and unit, with each extension's qualifier or divisor.
- A user's table doesn't change the meaning of a built-in code, and can't list one, an escape or the
  manufacturer's code.

**Values and rows**
- An integer of any width, a BCD number or a real is exactly the number in its bytes, with its sign,
  times its unit code's and all of its extensions' powers of ten. A row has that number with every
  digit in its place.
- The lowest signed integer of any width, which means "invalid", is never a reading. Every other
  signed integer is still a number. What a record's note says is only tested.
- A reading that has a unit, is measured or counted, or has a user's code is a number, unless its
  unit is in plain text. A meter's text is a value only there and under an identifier. Which
  built-in codes are identifiers, and which have a sign, is only tested.
- Each field of a date or time comes from its own bits, and one that doesn't exist is undecoded.
  Writing out dates, text, BCD identifiers, flags and raw bytes is only tested.
- Every record gets one row, in order, with its own storage number, tariff, subunit and function, and
  its reading's period, quantity, value and unit. An undecoded record's row has no period, quantity,
  value or unit.

**A billing period**
- A telegram's totals are just its volumes or energies that the rules above allow. So none is
  negative or dated after its telegram's own day, and none is current if a clock is undecoded. Each
  has its own record's exact value in the converted unit, and the latest time that its storage
  number's dates give. Which codes are energies, volumes, dates and fabrication numbers, and which
  media are water, is only tested.
- A telegram's totals for the period's days, its status and its fabrication number go to the meter
  that its header names and to no other. Each meter gets one row, which is worked out from those alone.
- If two of a meter's telegrams have different fabrication numbers, its row has that reason and no
  numbers. Otherwise the next two rules apply.
- A start or an end that's shown was sent for that very day, and is the one that the rules above
  choose. If both days have one in the same unit, and it didn't go down, the consumption is exactly
  the end minus the start. Otherwise there's none, with the first reason that applies. It's never
  negative.
- There's no consumption if a day's chosen total in the start's unit is below that of any earlier
  day of the period. A day that's named for going down is the first such day.
- A meter's start, end, consumption and reason don't depend on the order of its totals, or on one
  being there twice.
- Converting a row in kWh, GJ or Mcal gives exactly the same energies in the chosen unit, with no
  trailing zeros. Its consumption is still the end minus the start and never negative, and its reason
  for having none is kept. A row in m3, or with no numbers, doesn't change.
- A row of energy can always be converted, unless it's in GJ and one of its numbers would never end
  in the chosen kWh or MWh.
- A row has its start, end and consumption with every digit in its place, and its unit is that of
  both its start and its end. Its days and the words of its note are only tested.

No index or sum in the decoder goes out of range. A few internal assumptions and the count of lines
are checked at run time.

## What's only tested

- **The built-in unit codes and media.** Every code is compared with a second table, and so is every
  extension. Both tables are from memory, as are the claims, so they would share a misremembered
  code. They haven't been compared with the standard's text, or tried against a real meter.
- **The four output formats.** A separate model writes records, and works out their rows. Its
  generated records, and every unit code and extension with each kind of encoding, are compared with
  the table, the CSV, the JSON and the explanation's headings, values and notes. The explanation's
  other lines have examples. A script runs 400,000 records through each format.
- **The command.** Generated captures with damaged lines check which meter each reading stands under,
  the complaints and the exit code. The header's fields, reading a unit table and the options have
  examples.
- **A billing period from end to end.** Generated captures are compared with a separate model's rows
  in CSV, complaints and exit code, and are run again backward, in two files, with a telegram
  repeated. That's done with and without `--energy`. The table and the JSON have examples. A script
  runs 5,000 meters through each format, and another finds a reset among 336 days of 1,000 meters.

M-Bus's one-byte checksum can't catch two changes that cancel out.
