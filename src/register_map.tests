import ./bits { Bits }

fn parse_text(text: Str) -> Device { parse(text.lines().map(line => "{line}")) }

fn refusal(text: Str) -> Text {
  _ = parse_text(text) catch e { return "{e.line_number}: {e.message}" }
  "accepted"
}

test "registers are put in address order, each with its starting value" {
  device = parse_text("# a comment\nRX 8 2 fifo 1 2\n\nctrl.a_1 0 3 rw 0xabcdef # why\nZ 3 1 w1c")
  expect device.layout.registers.map(register => register.name) == ["ctrl.a_1", "Z", "RX"]
  expect device.states == [
    State { behavior: :rw, word: 0xabcdef },
    State { behavior: :w1c },
    State { behavior: :fifo, queue: Deque.of([1, 2]) },
  ]
}

test "a map may be empty, or reach the last address" {
  expect refusal("") == "accepted"
  expect refusal("TOP 0xfffffffffffffff8 8 rw 0xffffffffffffffff") == "accepted"
}

test "a mistake names its line" {
  expect refusal("\nA 0 4") == "2: expected NAME OFFSET WIDTH BEHAVIOR [VALUE...]"
  expect refusal("A+ 0 4 rw") == "1: 'A+' isn't a name: use a letter, then letters, digits, _ or ."
  expect refusal("1A 0 4 rw").starts_with("1: '1A' isn't a name")
  expect refusal("A 0 0 rw") == "1: a width is at least 1 byte"
  expect refusal("A 0 32 rw") == "1: a register's width is 1 to 8 bytes, not 32"
  expect refusal("A 0 4 x")
    == "1: 'x' isn't a behavior: use one of rw, ro, wo, rc, w1c, w1s, fifo, fields"
  expect refusal("A 0 2 fifo 1 0x10000") == "1: 0x10000 doesn't fit in 2 bytes"
  expect refusal("A 0 2 rw 1 2") == "1: only a fifo can start with several values"
  expect refusal("A 0xffffffffffffffff 2 rw")
    == "1: that runs past the end of the 64-bit address space"
}

test "registers can't share a name or a byte" {
  expect refusal("A 0 4 rw\nA 4 4 rw") == "2: A is already defined on line 1"
  expect refusal("A 0 4 rw\nB 0 1 rw") == "2: B overlaps A on line 1"
  expect refusal("B 3 1 rw\nC 9 1 rw\nA 0 4 rw") == "1: B overlaps A on line 3"
}

type Letter = a | b | c | d | e
type Start = Int where 0 <= it <= 30
type Width = Int where 1 <= it <= 8
type Line { name: Letter, start: Start, width: Width, value: u8 }
type Lines = List<Line> where it.size <= 5

test "a map is refused just when two registers share a name or a byte" (lines: Lines) {
  text = lines.map(line => "{line.name.name} {line.start} {line.width} rw {line.value}").join("\n")
  names = lines.map(line => line.name)
  addresses = lines.flat_map(line => List.filled_by(line.width, i => line.start + i))
  if Set.of(names).size < names.size or Set.of(addresses).size < addresses.size {
    expect parse_text(text) fails MapMistake { .. }
    return
  }

  device = parse_text(text)
  expect device.states.size == lines.size
  for index, line in lines.sorted_by(listed => listed.start) {
    register = device.layout.registers[index]
    expect register.name == line.name.name and device.states[index].word == line.value
    expect register.span.start == line.start and register.span.size() == line.width
  }
}

test "fields may come in any order, and belong to the nearest register above" {
  device = parse_text(
    "B 2 8 fields\n\n# why\n.a.b 63:0 rc\nA 0 2 fields 0x108\n .HI 0x9:6 w1c\n .LO 3:3 ro"
  )
  expect device.states.map(state => state.fields.list) == [
    [
      Field { name: "A.LO", bits: Bits { high: 3, low: 3 }, behavior: :ro },
      Field { name: "A.HI", bits: Bits { high: 9, low: 6 }, behavior: :w1c },
    ],
    [Field { name: "B.a.b", bits: Bits { high: 63, low: 0 }, behavior: :rc }],
  ]
}

fn field_refusal(line: Str) -> Text { refusal("A 0 2 fields\n{line}") }

test "a mistake in a field names its line" {
  expect refusal("\n.X 0 rw\nA 0 1 fields") == "2: a field needs a register above it"
  expect field_refusal("B 2 1 rw\n.X 0 rw") == "3: B can't have a field: its behavior isn't fields"
  expect field_refusal(each(".X", ".X 0", ".X 0 rw 1")) == "2: expected .NAME BITS BEHAVIOR"
  expect field_refusal(each(". 0 rw", "..X 0 rw", ".1 0 rw", ".X+ 0 rw")).contains("isn't a name")
  expect field_refusal(each(".X 16 rw", ".X 16:0 rw")) == "2: A has bits 0 to 15, not 16"
  expect field_refusal(".X 0x1_0000_0000_0000_0000 rw").starts_with("2: A has bits 0 to 15")
  expect field_refusal(".X 1:3 rw") == "2: 1:3 is backward: write HIGH:LOW"
  expect field_refusal(".X {each("3:", ":3", "3:2:1", "-1")} rw").contains("isn't a number")
  behavior = each("fifo", "fields", "RW")
  expect field_refusal(".X 0 {behavior}")
    == "2: '{behavior}' isn't a field's behavior: use one of rw, ro, wo, rc, w1c, w1s"
}

test "the later of two that share a bit or a full name is refused" {
  expect field_refusal(".HIGH 7:4 rw\n\n# low\n.LOW 4:0 ro") == "5: A.LOW shares a bit with A.HIGH"
  expect field_refusal(".X 0 rw\n.X 1 rw") == "3: A.X is already defined on line 2"
  expect field_refusal(".X 0 rw\nA.X 2 1 rw") == "3: A.X is already defined on line 2"
  expect refusal("A.X 2 1 rw\nA 0 2 fields\n.X 0 rw") == "3: A.X is already defined on line 1"
  expect field_refusal(".B.C 0 rw\nA.B 2 1 fields\n.C 0 rw")
    == "4: A.B.C is already defined on line 2"
  expect field_refusal(".X 0 rw\nB 2 1 fields\n.X 0 rw") == "accepted"
}

test "a starting value can't set a reserved bit" {
  after = each("", "\nZ 9 1 rw")
  expect refusal("ID 4 1 ro 7\nCSR 0 2 fields 0x0003\n.EN 0 rw{after}")
    == "2: that sets CSR's reserved bits 0x0002"
}

type Position = Int where 0 <= it <= 17
type FieldLine { high: Position, below: Position }
type FieldLines = List<FieldLine> where it.size <= 4

test "the first field that leaves its register or shares a bit is refused" (lines: FieldLines) {
  var text = "A 0 2 fields", taken = Set<Int>()
  for index, line in lines {
    low = max(line.high - line.below, 0)
    text.add("\n.F{index} {line.high}:{low} rw")
    bits = List.filled_by(line.high - low + 1, i => low + i)
    if bits.any(bit => bit > 15 or taken.has(bit)) {
      expect refusal(text).starts_with("{index + 2}: ")
      return
    }

    taken.extend(bits)
  }

  expect parse_text(text).states[0].fields.list.size == lines.size
}
