// The byte lanes of a register's word. Lane 0 is the least significant, at the lowest address.

pub type Lane = Int where 0 <= it < 8
pub type LaneCount = Int where 0 <= it <= 8

// The lanes from `start` up to, but not including, `end`.
pub data Lanes { start: Lane, end: LaneCount } where start < end

pub fn Lanes.has(self, lane: Int) -> Bool { @start <= lane < @end }

pub fn byte_at(word: u64, lane: Lane) -> u8 {
  claim result == byte_of(word, lane)

  u8.wrap(word >> (8 * lane))
}

pub fn with_byte(word: u64, lane: Lane, byte: u8) -> u64 {
  claim every k in 0..8 {
    byte_of(result, k) == if k == lane { byte } else { byte_of(word, k) }
  }

  (word & ~(u64(0xff) << (8 * lane))) | (u64(byte) << (8 * lane))
}

// Returns a word with all ones in these lanes, and zeros in the others.
pub fn Lanes.mask(self) -> u64 {
  claim every k in 0..8 {
    byte_of(result, k) == if @has(k) { 0xff } else { 0 }
  }

  (u64.max_value() >> (64 - 8 * (@end - @start))) << (8 * @start)
}

// Takes these lanes from `incoming`, and the others from `kept`.
pub fn Lanes.merge(self, kept: u64, incoming: u64) -> u64 {
  claim every k in 0..8 {
    byte_of(result, k) == byte_of(if @has(k) { incoming } else { kept }, k)
  }

  (kept & ~@mask()) | (incoming & @mask())
}

pub proof fn same_bytes_are_equal(a: u64, b: u64) {
  require every k in 0..8 { byte_of(a, k) == byte_of(b, k) }
  claim a == b
}

expect Lanes { start: 0, end: 8 }.mask() == u64.max_value()
expect Lanes { start: 1, end: 3 }.merge(0x11223344, 0xaabbccdd) == 0x11bbcc44
expect with_byte(0x11223344, 2, 0xaa) == 0x11aa3344
expect byte_at(0x11223344, 2) == 0x22
