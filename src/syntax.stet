// The tokens, names and numbers that register maps and commands are both written in.
import big { Nat }
import ./bits { Bit, Bits }
import ./fields { Field }
import ./layout { Register }
import ./span { Offset, Span, byte_count }
import ./value { Value }

// Why a line was refused, in words for the user.
pub data Mistake { message: Text }

// Returns a line's tokens, which have spaces between them, without its comment.
pub fn tokens_of(line: Str) -> List<Str> { line.cut('#').0.words().list() }

// A command tells a name from an address by its first character.
pub fn starts_like_name(token: Str) -> Bool { token.get(0) is some(first) and first.is_letter() }

pub fn check_name(token: Str) {
  if not is_name(token) {
    fail Mistake { message: "'{token}' isn't a name: use a letter, then letters, digits, _ or ." }
  }
}

fn is_name(token: Str) -> Bool {
  starts_like_name(token) and token.bytes.all(c => c.is_letter() or c.is_digit() or c is '_' | '.')
}

// Reads a number of any size in decimal, 0x hexadecimal or 0b binary. Underscores are ignored.
fn parse_number(token: Str) -> Nat {
  text = token.replace("_", "").lower_ascii()
  radix = if text.starts_with("0x") { 16 } else if text.starts_with("0b") { 2 } else { 10 }
  digits = if radix == 10 { text[..] } else { text[2..] }
  Nat.parse_radix(digits, radix, digits.size)
    else fail Mistake { message: "'{token}' isn't a number such as 26, 0x1a or 0b11010" }
}

// Reads an address or a width.
pub fn parse_offset(token: Str) -> Offset {
  number = parse_number(token).to_integer().to_i128()
  if number is some(wide) and Offset.of(wide) is some(offset) { return offset }
  fail Mistake { message: "{token} is too large for the 64-bit address space" }
}

pub fn span_at(start: Offset, width: Offset) -> Span {
  if width == 0 { fail Mistake { message: "a width is at least 1 byte" } }
  Span.at(start, width) else fail past_the_end()
}

pub fn past_the_end() -> Mistake {
  Mistake { message: "that runs past the end of the 64-bit address space" }
}

// Reads the data of an access that's `width` bytes wide.
pub fn parse_value(token: Str, width: Offset) -> Value {
  claim if succeeds { result.size == width }

  Value.of_bytes(width, parse_number(token).bytes().reversed())
    else fail Mistake { message: "{token} doesn't fit in {byte_count(width)}" }
}

// Reads a word, which is a value for the whole of a register.
pub fn parse_word(token: Str, register: Register) -> u64 {
  claim if succeeds { register.fits(result) }

  parse_value(token, register.span.size()).extract(0, register.lanes())
}

// Reads a value for a field, counted from its lowest bit.
pub fn parse_field_value(token: Str, field: Field) -> u64 {
  claim if succeeds { result <= field.bits.largest() }

  if parse_number(token).to_u64() is some(value) and value <= field.bits.largest() { return value }
  fail Mistake { message: "{token} doesn't fit in {field.bits.count().with_noun("bit", "bits")}" }
}

// Reads one bit of a register, or HIGH:LOW.
pub fn parse_bits(token: Str, register: Register) -> Bits {
  claim if succeeds { register.has_bits(result) }

  (first, second) = token.cut(':')
  high = parse_bit(first, register)
  low = parse_bit(second else first, register)
  if high < low {
    fail Mistake { message: "{token} is backward: write HIGH:LOW" }
  }

  Bits { high, low }
}

fn parse_bit(token: Str, register: Register) -> Bit {
  count = 8 * register.lanes().end
  if parse_number(token).to_u64() is some(bit) and bit < count { return Int(bit) }
  fail Mistake { message: "{register.name} has bits 0 to {count - 1}, not {token}" }
}

// Refuses a value for the whole of a register if it sets any of the reserved bits.
pub fn refuse_reserved(word: u64, register: Register, reserved: u64) {
  claim fails == (word & reserved != 0)

  if word & reserved == 0 { return }
  bits = (word & reserved).hex(2 * register.lanes().end)
  fail Mistake { message: "that sets {register.name}'s reserved bits 0x{bits}" }
}

expect tokens_of("  read\t4 2# why") == ["read", "4", "2"]
expect parse_offset(each("26", "026", "0x1a", "0X1A", "0b1_1010")) == 26
expect parse_offset(each("", "0x", "_", "-1", "+1", "0x-1", "1a", "0b2", "é")) fails Mistake { .. }
expect parse_offset("0x1_0000_0000_0000_0001") fails Mistake { .. }
expect parse_value("0x000000", 1).hex() == "0x00"
expect parse_value("0x010203040506070809", 10).hex() == "0x00010203040506070809"
expect parse_value("256", 1) fails Mistake { message: "256 doesn't fit in 1 byte" }
