# Notes

## Open questions
- The text of EN 13757-3 wasn't at hand, and nor was a meter. The code tables follow the well-known
  M-Bus documentation from memory. Can someone compare them with the standard before the first bill?

## Rules that must always hold
1. Last year's total never passes for today's: every bit of a record's storage number, tariff and
   subunit lands in its own place, and a saved value is never called current.
2. A damaged or truncated telegram gives me no readings, not even from its intact records.
3. A record with a code that isn't known is marked undecoded, with its raw bytes and no unit.
4. Scaling never loses a digit: I get exactly the meter's number times its power of ten.
5. No record goes missing, and no byte is read as part of the wrong record.
6. My own unit table can add codes, but can't change what a standard code means.
