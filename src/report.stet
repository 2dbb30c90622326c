// The text that shows an access, or what the registers hold.
import unicode
import ./behavior { Effect, State }
import ./device { Device, Outcome, Step, lanes_within }
import ./fields { Field }
import ./lanes { LaneCount, Lanes, byte_at }
import ./layout { Layout, Piece, Register }
import ./span { Offset, Span, address_space, byte_count }

pub table Direction | arrow: Str {
  read              | "->"
  write             | "<-"
}

// Returns a heading, a row for each piece with the fields that it changed, and the value.
pub fn access(direction: Direction, span: Span, outcome: Outcome, device: Device) -> Text {
  proved require can_show(span, outcome, device.layout)

  rows = outcome.steps.map(step => piece_row(direction, span, step, device.layout))
  "{direction.name} {byte_count(span.size())} at {address(span.start)}\n"
    + table_with_lines(rows, outcome.steps.map(step => changed_fields(step, device)))
    + "  value {outcome.value.hex()}\n"
}

// Puts `below[i]` under row i, where it doesn't affect the columns.
fn table_with_lines(rows: [List<Text>], below: [Text]) -> Text {
  aligned = unicode.format_table(rows, [])
  if below.all(lines => lines.is_empty()) { return aligned }

  var text = ""
  for index, row in aligned.lines() {
    text.add("{row}\n{below.get(index) else panic("a table has one line for each row")}")
  }

  text
}

// Returns a line for each field that the step changed.
fn changed_fields(step: Step, device: Device) -> Text {
  proved require if step.piece.register is some(index) { index < device.states.size }

  index = step.piece.register else return ""
  :cleared_fields(before, after, _) | :written_fields(before, after, _) = step.effect else return ""
  var text = ""
  for field in device.states[index].fields.list {
    (was, now) = (field.bits.value_in(before), field.bits.value_in(after))
    if was != now {
      text.add(field_line(field, "{field_hex(was)} -> {field_hex(now)}"))
    }
  }

  text
}

fn field_line(field: Field, contents: Str) -> Text {
  bits = field.bits
  position = if bits.high == bits.low { "{bits.low}" } else { "{bits.high}:{bits.low}" }
  "    {field.name} {position} {field.behavior.name} {contents}\n"
}

pub fn field_hex(value: u64) -> Text { "0x{value.hex(1)}" }

fn piece_row(direction: Direction, whole: Span, step: Step, layout: Layout) -> List<Text> {
  proved require lies_in(step.piece, whole, layout)

  span = step.piece.span
  addresses = "  {address_range(span)}"
  bus_lanes = numbered("lane", span.start - whole.start, span.end - whole.start)
  index = step.piece.register else return [
    addresses,
    "(unmapped)",
    "",
    direction.arrow,
    bus_lanes,
    "",
    describe(step.effect, 0),
  ]

  register = layout.registers[index]
  lanes = lanes_within(register, span)
  [
    addresses,
    register.name,
    numbered("byte", lanes.start, lanes.end),
    direction.arrow,
    bus_lanes,
    bytes_in_place(step.word, lanes, register),
    describe(step.effect, register.lanes().end),
  ]
}

pub spec fn can_show(span: Span, outcome: Outcome, layout: Layout) -> Bool {
  every step in outcome.steps { lies_in(step.piece, span, layout) }
}

// The piece doesn't start before the access, and is inside its register if it has one.
spec fn lies_in(piece: Piece, whole: Span, layout: Layout) -> Bool {
  whole.start <= piece.span.start and layout.is_piece_of(whole, piece)
}

fn describe(effect: Effect, width: LaneCount) -> Text {
  match effect {
    :plain_read => ""
    :write_only_read => "write-only, reads as zeros"
    :cleared(lost) | :cleared_fields(_, _, lost) => "cleared" + loss(lost, width)
    :popped(lost, entries_left) => "popped, {entries_left} left" + loss(lost, width)
    :underflow => "FIFO is empty, reads as zeros"
    :written(before, after) | :written_fields(before, after, 0) => change(before, after, width)
    :written_fields(before, after, reserved) =>
      "{change(before, after, width)}, reserved {word_hex(reserved, width)} ignored"
    :read_only_write => "read-only, write ignored"
    :unmapped_read => "reads as all ones"
    :unmapped_write => "write ignored"
  }
}

fn change(before: u64, after: u64, width: LaneCount) -> Text {
  "was {word_hex(before, width)}, now {word_hex(after, width)}"
}

fn loss(lost: u64, width: LaneCount) -> Text {
  if lost == 0 { "" } else { ", lost {word_hex(lost, width)} unread" }
}

// Returns a row for each of the registers that have these indexes, with its fields under it.
pub fn registers(device: Device, indexes: [Size]) -> Text {
  proved require every index in indexes { index < device.states.size }

  if indexes.is_empty() { return "no registers\n" }
  rows = indexes.map(index => register_row(device.layout.registers[index], device.states[index]))
  table_with_lines(rows, indexes.map(index => stored_fields(device.states[index])))
}

fn stored_fields(state: State) -> Text {
  state.fields.list
    .map(field => field_line(field, field_hex(field.bits.value_in(state.word))))
    .join("")
}

// It doesn't list the entries, or a trace that fills a FIFO would print them again at each push.
pub fn pushed(device: Device, index: Size, count: Size) -> Text {
  proved require index < device.states.size

  name = device.layout.registers[index].name
  "pushed {count} to {name}, {device.states[index].queue.size} waiting\n"
}

fn register_row(register: Register, state: State) -> List<Text> {
  width = register.lanes().end
  contents = if state.behavior is :fifo {
    "[{state.queue.map(entry => word_hex(entry, width)).join(" ")}]"
  } else {
    word_hex(state.word, width)
  }

  [address_range(register.span), register.name, state.behavior.name, contents]
}

fn address(at: Offset) -> Text {
  require at < address_space

  "0x{u64(at).hex(4)}"
}

fn address_range(span: Span) -> Text {
  if span.size() == 1 { return address(span.start) }
  "{address(span.start)}-{address(span.end - 1)}"
}

// Returns "lane 2" or "lanes 2-5".
fn numbered(noun: Str, start: Offset, end: Offset) -> Text {
  if end - start == 1 { "{noun} {start}" } else { "{noun}s {start}-{end - 1}" }
}

fn word_hex(word: u64, width: LaneCount) -> Text { "0x{word.hex(2 * width)}" }

// Shows the register's whole width, with dots for the bytes outside `lanes`, as in 0x..beef..
fn bytes_in_place(word: u64, lanes: Lanes, register: Register) -> Text {
  var text = "0x"
  for lane in reverse 0..register.lanes().end {
    text.add(if lanes.has(lane) { byte_at(word, lane).hex(2) } else { ".." })
  }

  text
}
