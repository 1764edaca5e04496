test "the DIF gives the function and the lowest storage bit" {
  expect [u8(0x04), 0x14, 0xa4, 0x74].map(dif => function(dif)) == Function.all
  expect register(0x04, []) == Register { storage: 0, tariff: 0, subunit: 0 }
  expect register(0x44, []) == Register { storage: 1, tariff: 0, subunit: 0 }
}

test "extensions add higher bits" {
  expect register(0xda, [0x02]) == Register { storage: 5, tariff: 0, subunit: 0 }
  expect register(0x8b, [0x60]) == Register { storage: 0, tariff: 2, subunit: 1 }
  expect register(0x84, [0x80, 0x51]) == Register { storage: 32, tariff: 4, subunit: 2 }
  expect register(0xc4, [0x9f, 0xe0, 0x43]) == Register { storage: 1567, tariff: 9, subunit: 6 }
}

test "the longest chain keeps its highest bits" {
  expect register(0x84, List.filled(9, u8(0x80)) + [0x68])
    == Register { storage: 1 << 40, tariff: 1 << 19, subunit: 1 << 9 }
  expect register(0xc4, List.filled(9, u8(0xff)) + [0x7f])
    == Register { storage: (1 << 41) - 1, tariff: (1 << 20) - 1, subunit: (1 << 10) - 1 }
}
