// Runs of bytes in the 64-bit address space. The numbers are i128s so that a span can end at the
// very top of it.

pub const address_space: i128 = 1 << 64

// An address, a count of bytes, or the position of a byte within an access.
pub type Offset = i128 where 0 <= it <= address_space

pub fn byte_count(count: Offset) -> Text {
  if count == 1 { "1 byte" } else { "{count} bytes" }
}

// The bytes from `start` up to, but not including, `end`.
pub data Span { start: Offset, end: Offset } where start < end

// Returns none if there are no bytes, or if they run past the last address.
pub fn Span.at(start: Offset, size: Offset) -> Span? {
  claim (result is not none) == (size > 0 and start + size <= address_space)
  claim if result is some(span) { span.start == start and span.size() == size }

  if size == 0 or start + size > address_space { return none }
  Span { start, end: start + size }
}

pub fn Span.size(self) -> Offset { @end - @start }

pub spec fn Span.has(self, address: Int) -> Bool { @start <= address < @end }

pub spec fn Span.touches(self, other: Span) -> Bool {
  max(@start, other.start) < min(@end, other.end)
}

expect Span.at(address_space - 1, 1) is not none
expect Span.at(address_space - 1, 2) is none
expect Span.at(4, 0) is none
