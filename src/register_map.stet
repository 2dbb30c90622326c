// Reads a register map, which has a line for each register: NAME OFFSET WIDTH BEHAVIOR [VALUE...]
import ./behavior { Behavior, State }
import ./device { Device, can_hold }
import ./layout { Register, max_register_bytes }
import ./syntax { Mistake, parse_offset, parse_word, refuse_reserved, span_at, words_of }

pub data MapMistake { line_number: Int, message: Text }

type Entry { line_number: Int, register: Register, state: State }
  claim can_hold(@register, @state)

// The registers may be listed in any order.
pub fn parse(lines: [Text]) -> Device {
  var entries = List<Entry>(), line_of_name = Map<Text, Int>()
  for index, line in lines {
    line_number = index + 1
    words = words_of(line)
    if words.is_empty() { continue }
    (register, state) = parse_register(words) catch e {
      fail MapMistake { line_number, message: e.message }
    }

    if line_of_name.get(register.name) is some(first) {
      fail MapMistake { line_number, message: "{register.name} is already defined on line {first}" }
    }

    line_of_name[register.name] = line_number
    entries.push(Entry { line_number, register, state })
  }

  entries.sort_by(entry => entry.register.span.start)
  var device = Device.new()
  for index, entry in entries {
    if not device.append(entry.register, entry.state) { fail overlap(entry, entries[index - 1]) }
  }

  device
}

fn overlap(entry: Entry, other: Entry) -> MapMistake {
  MapMistake {
    line_number: entry.line_number,
    message: "{entry.register.name} overlaps {other.register.name} on line {other.line_number}",
  }
}

fn parse_register(words: [Str]) -> (Register, State) {
  claim if succeeds { can_hold(result.0, result.1) }

  [name, offset, width, behavior, ..] = words
    else fail Mistake { message: "expected NAME OFFSET WIDTH BEHAVIOR [VALUE...]" }

  if not is_name(name) {
    fail Mistake { message: "'{name}' isn't a name: use a letter, then letters, digits, _ or ." }
  }

  span = span_at(parse_offset(offset), parse_offset(width))
  if span.size() > max_register_bytes {
    fail Mistake { message: "a register's width is 1 to {max_register_bytes} bytes, not {width}" }
  }

  register = Register { name, span }
  state = starting_state(behavior, words[4..].map(word => parse_word(word, register)))
  refuse_reserved(state.word, register, state.reserved())
  (register, state)
}

fn starting_state(behavior_name: Str, values: [u64]) -> State {
  behavior = Behavior.from_name(behavior_name) else {
    known = Behavior.all.map(known_behavior => known_behavior.name).join(", ")
    fail Mistake { message: "'{behavior_name}' isn't a behavior: use one of {known}" }
  }

  if behavior is :fifo { return State { behavior, queue: Deque.of(values) } }
  if values.size > 1 {
    fail Mistake { message: "only a fifo can start with several values" }
  }

  State { behavior, word: values.first() else 0 }
}

// A command tells a name from an address by its first character.
pub fn starts_like_name(word: Str) -> Bool { word.get(0) is some(first) and first.is_letter() }

fn is_name(word: Str) -> Bool {
  starts_like_name(word) and word.bytes.all(c => c.is_letter() or c.is_digit() or c is '_' | '.')
}
