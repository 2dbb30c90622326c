test "an address reads the same in every base" (high: u32, low: u32) {
  number = (u64(high) << 32) | u64(low)
  spellings = [
    "{number}",
    "00{number}",
    "0x{high.hex(8)}_{low.hex(8)}",
    "0X{number.hex(1).upper_ascii()}",
    "0b{Int(high).to_radix(2, 1)}_{Int(low).to_radix(2, 32)}",
  ]

  for spelling in spellings { expect parse_offset(spelling) == number }
}

test "a decimal value can be wider than 128 bits" {
  two_to_the_128 = "340282366920938463463374607431768211456"
  expect parse_value(two_to_the_128, 17).hex() == "0x01" + "00".repeat(16)
  expect parse_value(two_to_the_128, 16) fails Mistake { .. }
}
