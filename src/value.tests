pub fn number(size: Offset, little_endian: [u8]) -> Value {
  Value.of_bytes(size, little_endian) else panic("the test's number fits")
}

test "a number is extended with zeros, and never cut" {
  expect number(4, [0x34, 0x12]).hex() == "0x00001234"
  expect Value.of_bytes(1, [0x34, 0x12]) is none
}

test "bytes move between a value's lanes and a word's" {
  expect number(4, [0x11, 0x22, 0x33, 0x44]).extract(2, Lanes { start: 1, end: 3 }) == 0x443300

  var value = Value.filled(4, 0xff)
  value.insert(1, Lanes { start: 2, end: 4 }, 0x11223344)
  expect value.hex() == "0xff1122ff"
}

test "a long run is printed as a count" {
  expect Value.filled(16, 0xff).hex() == "0x" + "ff".repeat(16)
  expect Value.filled(17, 0xff).hex() == "0x[ff*17]"

  var value = Value.filled(1 << 40, 0xff)
  value.insert(1, Lanes { start: 0, end: 1 }, 0x5a)
  expect value.hex() == "0x[ff*1099511627774]5aff"
}

test "values are compared as numbers" {
  var value = Value.filled(2, 0xff)
  value.insert(0, Lanes { start: 0, end: 1 }, 0x5a)
  expect value.is_same_number(number(2, [0x5a, 0xff]))
  expect not value.is_same_number(number(2, [0x5a]))
  expect not value.is_same_number(number(2, [0x5b, 0xff]))
  expect not value.is_same_number(number(3, [0x5a, 0xff, 0xff]))

  value.insert(1, Lanes { start: 0, end: 1 }, 0)
  expect value.is_same_number(number(2, [0x5a]))
}

test "wide values differ if any one lane does" {
  bytes = List.filled_by(20, lane => u8(lane + 1))
  var changed = copy bytes
  changed[each(0..20)] = 0xee
  expect number(20, bytes).is_same_number(number(20, bytes))
  expect not number(20, bytes).is_same_number(number(20, changed))
}

test "a lane that's stored on one side is compared with the other side's fill" {
  ones = Value.filled(1 << 40, 0xff)
  var value = copy ones
  value.insert((1 << 40) - 1, Lanes { start: 0, end: 1 }, 0xff)
  expect value.is_same_number(ones) and ones.is_same_number(value)

  value.insert((1 << 40) - 1, Lanes { start: 0, end: 1 }, 0xfe)
  expect not value.is_same_number(ones) and not ones.is_same_number(value)
}
