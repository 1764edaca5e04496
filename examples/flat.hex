# A heat meter, with last year's total and one code that isn't built in.
68 35 35 68 08 05 72 17 58 85 06 2D 2C 08 04 2A 00 00 00 04 06 E7 91 00 00 0C 14 08 61 05 00 02 59 8A 1C 84 10 06 10 27 00 00 42 6C 5F 3C 44 06 51 82 00 00 02 FB 02 39 30 B8 16
