# mbus

Decodes wired M-Bus (EN 13757-3) heat meter telegrams into readings with units, for export or as a
byte-by-byte explanation. Build it with `stet build -o tmp/mbus`, and run:

    $ tmp/mbus examples/flat.hex
    examples/flat.hex:2: meter 06855817, KAM version 8, heat (outlet), status: ok
    #  period   storage  tariff  subunit  function       quantity               value  unit  note
    1  current        0       0        0  instantaneous  energy              37351000  Wh
    2  current        0       0        0  instantaneous  volume                561.08  m3
    3  current        0       0        0  instantaneous  flow temperature       73.06  degC
    4  current        0       1        0  instantaneous  energy              10000000  Wh
    5  saved          1       0        0  instantaneous  date              2026-12-31
    6  saved          1       0        0  instantaneous  energy              33361000  Wh
    7                 0       0        0  instantaneous  UNDECODED                           unknown unit code FB 02: 02 FB 02 39 30

    $ tmp/mbus --format csv examples/flat.hex          # a line for each record
    $ tmp/mbus --format json examples/flat.hex         # a line for each telegram
    $ tmp/mbus --format explain < examples/flat.hex    # every byte, and where its bits land

A capture has one telegram on each line, in hexadecimal. Bytes may be separated by spaces, tabs, `:`
or `-`, and `#` begins a comment. Name any number of files, or none or `-` for standard input.

It reads long frames with variable data (CI 72): integers, BCD, reals, text, dates, and the common
units and extensions. It doesn't read wireless or encrypted telegrams, or manufacturer-specific data.

Today's total is the row that's `current` and `instantaneous`, with tariff 0 and subunit 0. A
`saved` row is from an earlier time, usually the date with the same storage number, and a `future`
row is one such as the next billing date. Import the CSV's meter and value columns as text if a
spreadsheet mustn't drop leading zeros or round long numbers.

| Exit code | Meaning |
|-|-|
| 0 | Every telegram was read, though some records may be marked undecoded. |
| 1 | A line was refused, or a file had no telegram. Standard error says where and why. The other lines are still decoded. |
| 2 | An option or the unit table is wrong, or a file or the output can't be used. |

## Further unit codes

    $ cat examples/units.csv
    code,quantity,unit,exponent
    FB 02,reactive energy,kVARh,0
    $ tmp/mbus --units examples/units.csv examples/flat.hex

Write the code as the "unknown unit code" note shows it. The value is the meter's number times ten to
the exponent, which may be from -30 to 30, and extensions apply as usual. A table can't list a code
twice, or one that's built in or manufacturer-specific.

## What's proved

- Each storage, tariff and subunit bit of a record's chain of up to ten extensions lands in its own
  place, and no other bit is set. A reading is current just if it has no storage bit and isn't marked
  as a future value.
- A frame passes its check just if its delimiters, lengths and checksum are right, and no telegram is
  decoded otherwise. Cutting such a frame short, or changing any one byte, makes it fail.
- Each byte after a decoded telegram's header, up to the checksum, is in exactly one record or
  filler, and no chain of extensions is cut in two. The size of a record's data is only tested.
- A record is decoded only if its unit is in a table or in the record's own text, and all of its
  extensions are known. An undecoded record's row has no quantity, value or unit.
- An integer's or a BCD number's power of ten is its unit code's plus all of its extensions'. Placing
  the decimal point moves every digit by just that many places. Reading the digits and the sign from
  the bytes, and joining these steps in the output, are only tested.
- A user's table doesn't change the meaning of a built-in code.
- No index or sum in the decoder goes out of range. A few internal assumptions and the count of lines
  are checked at run time.

## What's only tested

The built-in code tables, hexadecimal input, the header, numbers, dates, text, reading a unit table,
and the four output formats. Generated readings are encoded by separate code and compared with the
CSV export, and a script runs 400,000 records through each format. Nothing has been tried against a
real meter: see NOTES.md. M-Bus's one-byte checksum can't catch two changes that cancel out.
