import ./bits { Bit }

fn field(name: Str, high: Bit, low: Bit, behavior: FieldBehavior) -> Field {
  Field { name, bits: Bits { high, low }, behavior }
}

fn sample() -> Fields {
  var fields = Fields.new()
  expect fields.add(field("ERRORS", 9, 6, :rc)) is none
  expect fields.add(field("READY", 0, 0, :ro)) is none
  expect fields.add(field("TOP", 63, 63, :w1c)) is none
  expect fields.add(field("PARITY", 5, 5, :rc)) is none
  fields
}

test "fields are kept lowest first" {
  expect sample().list.map(added => added.name) == ["READY", "PARITY", "ERRORS", "TOP"]
}

test "a field can't share a bit with another" {
  var fields = sample()
  (high, low) = each((6, 6), (12, 9), (8, 7), (20, 6))
  expect fields.add(field("LATE", high, low, :rw))?.name == "ERRORS"
  expect fields == sample()
}

test "each bit has its field's behavior, or is reserved" {
  expect sample().mask_of(:rc) == 0x03e0 and sample().mask_of(:rw) == 0
  expect sample().reserved() == 0x7fff_ffff_ffff_fc1e
  expect Fields.new().reserved() == u64.max_value()
}
