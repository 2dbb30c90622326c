// Reads a register map, which has a line for each register: NAME OFFSET WIDTH BEHAVIOR [VALUE...]
// A `fields` register is followed by a line for each field: .NAME BITS BEHAVIOR
import ./behavior { Behavior, State }
import ./device { Device, has_room_for }
import ./fields { Field, FieldBehavior }
import ./layout { Register, max_register_bytes }
import ./syntax {
  Mistake, check_name, parse_bits, parse_offset, parse_word, refuse_reserved, span_at, tokens_of,
}

pub data MapMistake { line_number: Int, message: Text }

type Entry { line_number: Int, register: Register, state: State }
  claim has_room_for(@register, @state)

// The registers may be listed in any order.
pub fn parse(lines: [Text]) -> Device {
  var entries = List<Entry>(), line_of_name = Map<Text, Int>()
  for index, line in lines {
    line_number = index + 1
    tokens = tokens_of(line)
    if tokens.is_empty() { continue }
    add_line(edit entries, edit line_of_name, tokens, line_number) catch e {
      fail MapMistake { line_number, message: e.message }
    }
  }

  // Which bits are reserved is only known once all the fields have been read.
  for entry in entries {
    refuse_reserved(entry.state.word, entry.register, entry.state.reserved()) catch e {
      fail MapMistake { line_number: entry.line_number, message: e.message }
    }
  }

  entries.sort_by(entry => entry.register.span.start)
  var device = Device.new()
  for index, entry in entries {
    if not device.append(entry.register, entry.state) { fail overlap(entry, entries[index - 1]) }
  }

  device
}

fn add_line(
  edit entries: List<Entry>,
  edit line_of_name: Map<Text, Int>,
  tokens: [Str],
  line_number: Int,
) {
  if not (tokens.first() is some(first) and first.starts_with(".")) {
    (register, state) = parse_register(tokens)
    define(edit line_of_name, register.name, line_number)
    entries.push(Entry { line_number, register, state })
    return
  }

  edit owner = entries.last() else fail Mistake { message: "a field needs a register above it" }
  if owner.state.behavior is not :fields {
    fail Mistake { message: "{owner.register.name} can't have a field: its behavior isn't fields" }
  }

  field = parse_field(tokens, owner.register)
  define(edit line_of_name, field.name, line_number)
  if owner.state.fields.add(field) is some(other) {
    fail Mistake { message: "{field.name} shares a bit with {other.name}" }
  }
}

fn define(edit line_of_name: Map<Text, Int>, name: Str, line_number: Int) {
  if line_of_name.get(name) is some(first) {
    fail Mistake { message: "{name} is already defined on line {first}" }
  }

  line_of_name[name] = line_number
}

fn overlap(entry: Entry, other: Entry) -> MapMistake {
  MapMistake {
    line_number: entry.line_number,
    message: "{entry.register.name} overlaps {other.register.name} on line {other.line_number}",
  }
}

fn parse_register(tokens: [Str]) -> (Register, State) {
  claim if succeeds { has_room_for(result.0, result.1) }

  [name, offset, width, behavior, ..] = tokens
    else fail Mistake { message: "expected NAME OFFSET WIDTH BEHAVIOR [VALUE...]" }

  check_name(name)
  span = span_at(parse_offset(offset), parse_offset(width))
  if span.size() > max_register_bytes {
    fail Mistake { message: "a register's width is 1 to {max_register_bytes} bytes, not {width}" }
  }

  register = Register { name, span }
  (register, starting_state(behavior, tokens[4..].map(token => parse_word(token, register))))
}

fn parse_field(tokens: [Str], register: Register) -> Field {
  claim if succeeds { register.has_bits(result.bits) }

  [dotted_name, bits, behavior] = tokens
    else fail Mistake { message: "expected .NAME BITS BEHAVIOR" }
  check_name(dotted_name.trim_prefix("."))
  Field {
    name: register.name + dotted_name,
    bits: parse_bits(bits, register),
    behavior: parse_field_behavior(behavior),
  }
}

fn parse_field_behavior(token: Str) -> FieldBehavior {
  known = Behavior.all.filter_map(behavior => FieldBehavior.of(behavior))
  known.first_where(behavior => behavior.name == token) else {
    names = known.map(behavior => behavior.name).join(", ")
    fail Mistake { message: "'{token}' isn't a field's behavior: use one of {names}" }
  }
}

fn starting_state(behavior_name: Str, values: [u64]) -> State {
  behavior = Behavior.from_name(behavior_name) else {
    known = Behavior.all.map(known_behavior => known_behavior.name).join(", ")
    fail Mistake { message: "'{behavior_name}' isn't a behavior: use one of {known}" }
  }

  if behavior is :fifo { return State { behavior, queue: Deque.of(values) } }
  if values.size > 1 {
    fail Mistake { message: "only a fifo can start with several values" }
  }

  State { behavior, word: values.first() else 0 }
}
