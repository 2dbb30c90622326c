// What Tab offers at the prompt.
import extra/term_ui { Completions }
import ./behavior { Behavior }
import ./command { Verb }
import ./device { Device }

// Ignores case, since registers tend to be named in capitals.
pub fn complete(device: Device, before_cursor: Str) -> Completions {
  var start = before_cursor.size
  while start > 0 and not before_cursor[start - 1].is_space() { start -= 1 }
  prefix = before_cursor[start..].lower_ascii()

  // An entry can have several lines, and each is a command.
  earlier = before_cursor[..start].split('\n').last() else ""
  choices = choices_after(device, earlier.words().list())
  candidates = choices.filter(choice => choice.lower_ascii().starts_with(prefix))
  Completions { start, candidates }
}

fn choices_after(device: Device, tokens: [Str]) -> List<Text> {
  first = tokens.first() else return Verb.all.map(verb => "{verb.name}")
  verb = Verb.parse(first) else return []
  var names = List<Text>()
  for index, register in device.layout.registers {
    state = device.states[index]
    if takes_name(verb, tokens.size, state.behavior) { names.push(register.name) }
    if takes_field(verb, tokens.size) { names.append(state.fields.list.map(field => field.name)) }
  }

  names
}

// Whether a register with this behavior can be the verb's first operand, or its second, and so on.
table takes_name(verb: Verb, position: Int, behavior: Behavior) -> Bool {
  :show           | _ | _     => true
  :read or :write | 1 | _     => true
  :push           | 1 | :fifo => true
  :set            | 1 | :fifo => false
  :set            | 1 | _     => true
  _               | _ | _     => false
}

table takes_field(verb: Verb, position: Int) -> Bool {
  :show         | _ => true
  :read or :set | 1 => true
  _             | _ => false
}
