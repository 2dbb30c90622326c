// Runs of bits in a register's word. Bit 0 is the least significant.

pub type Bit = Int where 0 <= it < 64

// The bits from `low` up to and including `high`.
pub data Bits { high: Bit, low: Bit } where low <= high

pub fn Bits.count(self) -> Int { @high - @low + 1 }

pub spec fn Bits.has(self, bit: Int) -> Bool { @low <= bit <= @high }

pub fn Bits.touches(self, other: Bits) -> Bool {
  claim result == (max(@low, other.low) <= min(@high, other.high))

  @low <= other.high and other.low <= @high
}

// Returns the largest value that these bits can hold.
pub fn Bits.largest(self) -> u64 {
  claim every k in 0..64 { has_bit(result, k) == (k <= @high - @low) }

  u64.max_value() >> (64 - @count())
}

// Returns a word with ones in these bits, and zeros in the others.
pub fn Bits.mask(self) -> u64 {
  claim every k in 0..64 { has_bit(result, k) == @has(k) }

  @largest() << @low
}

// Returns what these bits of the word hold, counted from the lowest of them.
pub fn Bits.value_in(self, word: u64) -> u64 {
  claim every k in 0..64 {
    has_bit(result, k) == (@has(@low + k) and has_bit(word, @low + k))
  }

  (word >> @low) & @largest()
}

// Returns the word with the value in these bits.
pub fn Bits.with_value(self, word: u64, value: u64) -> u64 {
  proved require value <= @largest()
  claim every k in 0..64 {
    has_bit(result, k) == if @has(k) { has_bit(value, k - @low) } else { has_bit(word, k) }
  }

  @merge(word, value << @low)
}

// Takes these bits from `incoming`, and the others from `kept`.
pub fn Bits.merge(self, kept: u64, incoming: u64) -> u64 {
  claim every k in 0..64 {
    has_bit(result, k) == has_bit(if @has(k) { incoming } else { kept }, k)
  }

  (kept & ~@mask()) | (incoming & @mask())
}

expect Bits { high: 63, low: 0 }.mask() == u64.max_value()
expect Bits { high: 63, low: 63 }.mask() == 0x8000_0000_0000_0000
expect Bits { high: 11, low: 4 }.value_in(0x1ab2) == 0xab
expect Bits { high: 11, low: 4 }.with_value(0x1ab2, 0x5) == 0x1052
expect Bits { high: 11, low: 4 }.merge(0x1ab2, 0x3cd4) == 0x1cd2
