// The data of a whole access, as a little-endian number of any width.
import ./lanes { Lanes, byte_at, with_byte }
import ./span { Offset }

// A run of `fill` that's longer than this is printed as a count.
const max_printed_run = 16

// Only the lanes that were set are stored, and all the others hold `fill`. So an access that
// crosses terabytes of unmapped space costs no more than a small one.
pub type Value { pub readonly size: Offset, fill: u8, bytes: Map<Offset, u8> }
  claim every lane, _ in @bytes { lane < @size }

pub fn Value.filled(size: Offset, fill: u8) -> Value {
  claim result.size == size
  claim every lane: Offset { result.byte(lane) == fill }

  Value { size, fill, bytes: Map() }
}

// Extends a number with zeros to `size` bytes, or returns none if it has more bytes than that.
pub fn Value.of_bytes(size: Offset, little_endian: [u8]) -> Value? {
  claim (result is not none) == (little_endian.size <= size)
  claim if result is some(number) {
    number.size == size and every lane: Offset {
      number.byte(lane) == if lane < little_endian.size { little_endian[lane] } else { 0 }
    }
  }

  if little_endian.size > size { return none }
  var value = Value.filled(size, 0)
  for lane, byte in little_endian { value.bytes[lane] = byte }
  value
}

pub fn Value.byte(self, lane: Offset) -> u8 { @bytes.get(lane) else @fill }

// Returns a word that has this value's bytes, from `first` on, in `lanes`, and zeros elsewhere.
pub fn Value.extract(self, first: Offset, lanes: Lanes) -> u64 {
  require first + lanes.end - lanes.start <= @size
  claim every k in 0..8 {
    byte_of(result, k) == if lanes.has(k) { @byte(first + k - lanes.start) } else { 0 }
  }

  var word: u64 = 0
  for lane in lanes.start..lanes.end {
    word = with_byte(word, lane, @byte(first + lane - lanes.start))
  }

  word
}

// Copies `lanes` of the word into this value, from `first` on.
pub fn Value.insert(edit self, first: Offset, lanes: Lanes, word: u64) {
  require first + lanes.end - lanes.start <= @size
  claim @size == old @size
  claim every at: Offset {
    @byte(at)
      == if first <= at < first + lanes.end - lanes.start {
        byte_of(word, at - first + lanes.start)
      } else {
        (old self).byte(at)
      }
  }

  for lane in lanes.start..lanes.end { @bytes[first + lane - lanes.start] = byte_at(word, lane) }
}

// Compares the numbers, whichever of their lanes happen to be stored.
pub fn Value.is_same_number(self, other: Value) -> Bool {
  claim result == are_same_number(self, other)

  stored = Set.of(@bytes.keys() + other.bytes.keys())
  prove every lane: Offset {
    stored.has(lane) == (@bytes.has(lane) or other.bytes.has(lane))
  }

  // The fills matter just when some lane is stored in neither value.
  prove if @size == other.size {
    (stored.size == @size) == every lane in 0..@size { stored.has(lane) }
  } by {
    pigeonhole_in_range(stored.keys(), lane => lane, 0, @size)
    if every lane in 0..@size { stored.has(lane) } {
      pigeonhole(range_list(0, @size), lane => lane, stored.keys().map(lane => Int(lane)))
    }
  }

  @size == other.size
    and stored.all(lane => @byte(lane) == other.byte(lane))
    and (stored.size == @size or @fill == other.fill)
}

// They have the same width, and the same byte in every lane, however high.
pub spec fn are_same_number(a: Value, b: Value) -> Bool {
  a.size == b.size and every lane in 0..a.size { a.byte(lane) == b.byte(lane) }
}

// Returns every byte in hexadecimal, most significant first, as in 0x12ff or 0x12[ff*4096]34.
pub fn Value.hex(self) -> Text {
  var text = "0x", printed_from = @size
  for lane in reverse @bytes.keys().sorted() {
    text.add(@run_of_fill(printed_from - lane - 1))
    text.add(@byte(lane).hex(2))
    printed_from = lane
  }

  text + @run_of_fill(printed_from)
}

fn Value.run_of_fill(self, count: Offset) -> Text {
  if count > max_printed_run { "[{@fill.hex(2)}*{count}]" } else { @fill.hex(2).repeat(Int(count)) }
}
