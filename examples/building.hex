# One heat meter, read in January 2026.
68 25 25 68 08 05 72 17 58 85 06 2D 2C 07 04 2A 00 00 00 04 06 40 83 00 00 04 6D 00 09 47 31 44 06 51 82 00 00 42 6C 3F 3C 0C 16

# The same meter and two others, a year later.
68 36 36 68 08 05 72 17 58 85 06 2D 2C 08 04 2A 00 00 00 04 06 E7 91 00 00 04 6D 1A 0F 65 31 04 14 2C DB 00 00 44 06 EE 90 00 00 42 6C 5F 3C 44 14 CC D8 00 00 42 EC 7E 7F 3C 4D 16
68 31 31 68 08 05 72 78 56 34 12 A7 32 08 04 2A 04 00 00 04 0E A4 D0 00 00 04 6D 1C 0F 65 31 44 0E 08 CF 00 00 42 6C 5F 3C 84 01 0E 0A A5 00 00 82 01 6C 3F 3C 7C 16
68 2B 2B 68 08 05 72 07 20 41 00 2D 2C 08 06 2A 00 00 00 44 13 EA CD 01 00 42 6C 5F 3C 84 01 13 55 54 01 00 82 01 6C 3F 3C 44 06 05 00 00 00 CB 16
