// The bit fields of one register.
import ./behavior { Behavior }
import ./bits { Bits }

pub type FieldBehavior = Behavior where it is :rw | :ro | :wo | :rc | :w1c | :w1s

// `name` is the full name, such as CSR.DONE.
pub data Field { name: Text, bits: Bits, behavior: FieldBehavior }

// Compares this field alone, whatever the word's other bits are.
pub fn Field.has_value(self, word: u64, value: u64) -> Bool { @bits.value_in(word) == value }

pub type Fields { pub readonly list: List<Field> = [] }
  // The lowest field is first, and no two share a bit.
  claim every j in 0..@list.size {
    every i in 0..j { @list[i].bits.high < @list[j].bits.low }
  }

pub fn Fields.new() -> Fields { Fields {} }

// If a field already has one of its bits, returns that field and adds nothing.
pub fn Fields.add(edit self, field: Field) -> Field? {
  claim (result is none) == every other in old @list { not other.bits.touches(field.bits) }
  claim every other: Field {
    @list.has(other) == ((old @list).has(other) or (result is none and other == field))
  }

  at = @list.partition_point(other => other.bits.high < field.bits.low)
  if @list.get(at) is some(next) and next.bits.touches(field.bits) { return next }
  @list.insert(at, field)
  none
}

// Returns a word with ones in the fields that have this behavior.
pub fn Fields.mask_of(self, behavior: Behavior) -> u64 {
  claim every k in 0..64 { has_bit(result, k) == @gives(k, behavior) }

  var mask: u64 = 0
  for field in @list {
    if field.behavior == behavior { mask |= field.bits.mask() }
  }

  mask
}

// Returns a word with ones in the bits that no field has.
pub fn Fields.reserved(self) -> u64 {
  claim every k in 0..64 { has_bit(result, k) == @reserves(k) }

  var mask = u64.max_value()
  for field in @list { mask &= ~field.bits.mask() }
  mask
}

// Returns what the word becomes if all of it is written.
pub fn Fields.written(self, before: u64, incoming: u64) -> u64 {
  claim every k in 0..64 { @writes_bit(k, before, result, has_bit(incoming, k)) }

  stored = @mask_of(:rw) | @mask_of(:wo)
  ones_to_set = incoming & (stored | @mask_of(:w1s))
  ones_to_clear = (~incoming & stored) | (incoming & @mask_of(:w1c))
  (before & ~ones_to_clear) | ones_to_set
}

// The bit changed as its own field says, or not at all if it's reserved.
pub spec fn Fields.writes_bit(self, bit: Int, before: u64, after: u64, incoming: Bool) -> Bool {
  was = has_bit(before, bit)
  now = has_bit(after, bit)
  (not @reserves(bit) or now == was) and every field in @list {
    not field.bits.has(bit) or now == written_bit(field.behavior, was, incoming)
  }
}

spec fn written_bit(behavior: Behavior, before: Bool, incoming: Bool) -> Bool {
  match behavior {
    :rw | :wo => incoming
    :w1c => before and not incoming
    :w1s => before or incoming
    else => before
  }
}

// The bit is in a field with this behavior.
pub spec fn Fields.gives(self, bit: Int, behavior: Behavior) -> Bool {
  any field in @list { field.bits.has(bit) and field.behavior == behavior }
}

// The bit is in no field.
pub spec fn Fields.reserves(self, bit: Int) -> Bool {
  every field in @list { not field.bits.has(bit) }
}
