fn parse_text(text: Str) -> Device { parse(text.lines().map(line => "{line}")) }

fn refusal(text: Str) -> Text {
  _ = parse_text(text) catch e { return "{e.line_number}: {e.message}" }
  "accepted"
}

test "registers are put in address order, each with its starting value" {
  device = parse_text("# a comment\nRX 8 2 fifo 1 2\n\nctrl.a_1 0 3 rw 0xabcdef # why\nZ 3 1 w1c")
  expect device.layout.registers.map(register => register.name) == ["ctrl.a_1", "Z", "RX"]
  expect device.states == [
    State { behavior: :rw, word: 0xabcdef },
    State { behavior: :w1c },
    State { behavior: :fifo, queue: Deque.of([1, 2]) },
  ]
}

test "a map may be empty, or reach the last address" {
  expect refusal("") == "accepted"
  expect refusal("TOP 0xfffffffffffffff8 8 rw 0xffffffffffffffff") == "accepted"
}

test "a mistake names its line" {
  expect refusal("\nA 0 4") == "2: expected NAME OFFSET WIDTH BEHAVIOR [VALUE...]"
  expect refusal("A+ 0 4 rw") == "1: 'A+' isn't a name: use a letter, then letters, digits, _ or ."
  expect refusal("1A 0 4 rw").starts_with("1: '1A' isn't a name")
  expect refusal("A 0 0 rw") == "1: a width is at least 1 byte"
  expect refusal("A 0 32 rw") == "1: a register's width is 1 to 8 bytes, not 32"
  expect refusal("A 0 4 x")
    == "1: 'x' isn't a behavior: use one of rw, ro, wo, rc, w1c, w1s, fifo, fields"
  expect refusal("A 0 2 fifo 1 0x10000") == "1: 0x10000 doesn't fit in 2 bytes"
  expect refusal("A 0 2 rw 1 2") == "1: only a fifo can start with several values"
  expect refusal("A 0xffffffffffffffff 2 rw")
    == "1: that runs past the end of the 64-bit address space"
}

test "registers can't share a name or a byte" {
  expect refusal("A 0 4 rw\nA 4 4 rw") == "2: A is already defined on line 1"
  expect refusal("A 0 4 rw\nB 0 1 rw") == "2: B overlaps A on line 1"
  expect refusal("B 3 1 rw\nC 9 1 rw\nA 0 4 rw") == "1: B overlaps A on line 3"
}

type Letter = a | b | c | d | e
type Start = Int where 0 <= it <= 30
type Width = Int where 1 <= it <= 8
type Line { name: Letter, start: Start, width: Width, value: u8 }
type Lines = List<Line> where it.size <= 5

test "a map is refused just when two registers share a name or a byte" (lines: Lines) {
  text = lines.map(line => "{line.name.name} {line.start} {line.width} rw {line.value}").join("\n")
  names = lines.map(line => line.name)
  addresses = lines.flat_map(line => List.filled_by(line.width, i => line.start + i))
  if Set.of(names).size < names.size or Set.of(addresses).size < addresses.size {
    expect parse_text(text) fails MapMistake { .. }
    return
  }

  device = parse_text(text)
  expect device.states.size == lines.size
  for index, line in lines.sorted_by(listed => listed.start) {
    register = device.layout.registers[index]
    expect register.name == line.name.name and device.states[index].word == line.value
    expect register.span.start == line.start and register.span.size() == line.width
  }
}
