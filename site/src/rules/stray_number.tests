test "every number from 1 to 9999 is read, with or without zeros and spaces" {
  for number in 1..=9999 {
    expect parse("{number}") == u32(number) and parse("  00{number} ") == u32(number)
  }
}

test "any number of leading zeros, and any kind of space, is ignored" {
  expect parse("{"0".repeat(5000)}42") == 42
  expect parse("\u{a0}42\u{3000}\t") == 42
}

test "nothing else is a number" {
  expect parse(each("", " ", "0", "000", "10000", "-3", "+3", "2.5", "2.0", "1e2", "4 2")) is none
}

test "nor are other digits, separators, or numbers that would wrap round to a small one" {
  typed = each("him", "0x10", "1,000", "1_0", "٤٢", "４２", "4294967338", "18446744073709551658")
  expect parse(typed) is none
}
